// Puts the SVG together.
import markup
import ./drawing { px }
import ./layout { Layout }
import ./railway { Railway }
import ./scenery

pub fn draw(railway: Railway) -> Text {
  layout = Layout(railway)
  (width, height) = (px(layout.width), px(layout.height))
  svg: Html = """
    <svg xmlns='http://www.w3.org/2000/svg' viewBox='0 0 {width} {height}' width='{width}' height='{height}' style='width:100%;height:auto' font-family='Helvetica, Arial, sans-serif'>
    <title>{railway.title}</title>
    {scenery.sky(layout)}{scenery.landscape(railway, layout)}{scenery.line(railway, layout)}
    </svg>

    """
  svg.xml()
}
