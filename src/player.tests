// Plays an SVG's animations as a browser would, so that tests can see what it shows at any moment.
// It knows only the parts of SVG that the picture uses, and panics at any other way of timing.
import html
import ./drawing { Point }

// A value that changes over and over. `times` are shares of `duration`, one for each value.
data Animation {
  attribute: Text,
  begin: F64,
  duration: F64,
  is_discrete: Bool,
  times: List<F64>,
  values: List<Text>,
  path: List<Point> = [],  // for a motion, whose values are shares of this path's length
}

data Element {
  tag: html.Tag,
  parent: Size?,
  end: Size = 0,  // the position after its last descendant
  text: Text = "",
  animations: List<Animation> = [],
}

// An element is known by its position in the document. The first is the <svg>.
pub type Player { elements: List<Element> }

pub fn number(text: Str) -> F64 { text.to_float() else panic("`{text}` isn't a number") }

pub fn points(text: Str) -> List<Point> {
  text.words().map(pair => {
    (x, some(y)) = pair.cut(',') else panic("a point has two numbers")
    Point { x: number(x), y: number(y) }
  })
}

fn required(tag: html.Tag, name: Str) -> Str { tag.get(name) else panic("{name} is missing") }

fn read_animation(tag: html.Tag) -> Animation {
  is_motion = tag.name == "animatemotion"
  values =
    required(tag, if is_motion { "keypoints" } else { "values" }).split(';').map(it => copy it)
  is_discrete = tag.get("calcmode") == "discrete"
  times = match tag.get("keytimes") {
    some(listed) => listed.split(';').map(time => number(time))
    none if is_discrete => List.filled_by(values.size, i => F64(i) / F64(values.size))
    none => panic("keyTimes is missing")
  }

  expect times.size == values.size and tag.get("repeatcount") == "indefinite"
  if is_motion { expect tag.get("calcmode") == "linear" }
  Animation {
    attribute: if is_motion { "motion" } else { required(tag, "attributename") },
    begin: number(required(tag, "begin").trim_suffix("s")),
    duration: number(required(tag, "dur").trim_suffix("s")),
    is_discrete,
    times,
    values,
  }
}

pub fn Player.new(svg: Str) -> Player {
  var elements = List<Element>(), open = List<Size>(), paths = Map<Text, Text>()
  for token in html.tokens(svg) {
    match token {
      :start(tag) => {
        parent = open.last()
        if tag.name == "path" and tag.get("id") is some(id) {
          expect not paths.has("#{id}")
          paths["#{id}"] = required(tag, "d")
        }

        // The puffs of steam have no `begin`, as they don't follow the clock.
        if tag.name.starts_with("animate") and tag.get("begin") is not none {
          elements[open[open.size - 1]].animations.push(read_animation(tag))
        } else if tag.name == "mpath" {
          outline = paths.get(required(tag, "href")) else panic("a motion's path is missing")
          edit motion = elements[open[open.size - 2]].animations.last() else panic("it moves")
          motion.path = points(outline.trim_prefix("M"))
        }

        if not tag.is_self_closing { open.push(elements.size) }
        elements.push(Element { tag, parent, end: elements.size + 1 })
      }
      :end(name) => {
        closed = open.pop() else panic("</{name}> closes nothing")
        expect elements[closed].tag.name == name
        elements[closed].end = elements.size
      }
      :text(text) => if open.last() is some(parent) { elements[parent].text.add(text) }
      :comment(_) => {}
    }
  }

  expect open.is_empty()
  Player { elements }
}

// The elements inside `ancestor` that have this name.
pub fn Player.named(self, name: Str, ancestor: Size = 0) -> List<Size> {
  var found = List<Size>()
  for index in ancestor + 1..@elements[ancestor].end {
    if @elements[index].tag.name == name { found.push(index) }
  }

  found
}

// Those of them that have this attribute.
pub fn Player.having(
  self,
  name: Str,
  attribute: Str,
  value: Str,
  ancestor: Size = 0,
) -> List<Size> {
  @named(name, ancestor).filter(index => @elements[index].tag.get(attribute) == value)
}

// The part of the picture that has the line and its trains.
pub fn Player.scene(self) -> Size { @having("g", "clip-path", "url(#scene)")[0] }

pub fn Player.parent(self, element: Size) -> Size {
  @elements[element].parent else panic("it's the root")
}

pub fn Player.attribute(self, element: Size, name: Str) -> Str {
  required(@elements[element].tag, name)
}

pub fn Player.text(self, element: Size) -> Str { @elements[element].text }

// The words of each <text> inside an element.
pub fn Player.texts(self, element: Size) -> List<Text> {
  @named("text", element).map(index => copy @text(index))
}

// Where a point that's inside an element appears, in a window that's 1600 pixels wide.
pub fn Player.in_window(self, element: Size, take point: Point) -> Point {
  if element == 0 {
    zoom = 1600.0 / number(@attribute(0, "viewbox").words().list()[2])
    return Point { x: zoom * point.x, y: zoom * point.y }
  }

  for step in reverse (@elements[element].tag.get("transform") else "").split(')').list() {
    (name, some(numbers)) = step.trim().cut('(') else continue
    point = match (name, numbers.words().map(word => number(word))) {
      ("translate", [x, y]) => Point { x: point.x + x, y: point.y + y }
      ("scale", [zoom]) => Point { x: zoom * point.x, y: zoom * point.y }
      else => panic("{step} isn't known")
    }
  }

  @in_window(@parent(element), point)
}

// The key that's in force, and how far on it is to the next.
fn Animation.progress(self, seconds: F64) -> (Size, F64) {
  rounds = (seconds - @begin) / @duration
  share = rounds - rounds.floor()
  key = @times.partition_point(time => time <= share) - 1
  if @is_discrete { return (key, 0.0) }
  (key, (share - @times[key]) / (@times[key + 1] - @times[key]))
}

fn Animation.number_at(self, seconds: F64) -> F64 {
  (key, onward) = @progress(seconds)
  (a, b) = (number(@values[key].cut(' ').0), number(@values[key + 1].cut(' ').0))
  a + (b - a) * onward
}

fn Player.animation(self, element: Size, attribute: Str) -> read Animation? {
  @elements[element].animations.first_where(animation => animation.attribute == attribute)
}

// The first number of an animated attribute, such as an angle or how far across it has slid.
pub fn Player.value(self, element: Size, attribute: Str, seconds: F64) -> F64 {
  (@animation(element, attribute) else panic("{attribute} isn't animated")).number_at(seconds)
}

// Whether the element and all that it's in are displayed, this long after the picture opens.
pub fn Player.is_shown(self, element: Size, seconds: F64) -> Bool {
  is_displayed = match @animation(element, "display") {
    some(display) => display.values[display.progress(seconds).0] != "none"
    none => @elements[element].tag.get("display") != "none"
  }

  is_displayed and (element == 0 or @is_shown(@parent(element), seconds))
}

// Where an element's motion has taken it.
pub fn Player.position(self, element: Size, seconds: F64) -> Point {
  motion = @animation(element, "motion") else panic("it doesn't move")
  path = motion.path
  steps =
    List.filled_by(path.size - 1, i => (path[i + 1].x - path[i].x).hypot(path[i + 1].y - path[i].y))
  var left = motion.number_at(seconds) * steps.sum()
  for i, step in steps {
    if left <= step {
      (a, b) = (path[i], path[i + 1])
      return Point { x: a.x + (b.x - a.x) * left / step, y: a.y + (b.y - a.y) * left / step }
    }

    left -= step
  }

  path[path.size - 1]
}

test "an animation begins early, repeats, and hides or moves what it's in" {
  timing = "begin='-1s' dur='4s' repeatCount='indefinite'"
  player = Player("""
    <svg><path id='bend' d='M0,0 30,0 30,10'/>
    <g display='none'><animate attributeName='display' calcMode='discrete' values='none;inline' {timing}/>
    <text>A &amp; B<animateMotion calcMode='linear' keyTimes='0;0.5;1' keyPoints='0;0.75;1' {timing}><mpath href='#bend'/></animateMotion></text>
    </g></svg>
    """)
  [text] = player.named("text") else panic("there's one")
  expect player.texts(0) == ["A & B"]
  expect [0.0, 1.0, 2.9, 3.0, 5.0].map(at => player.is_shown(text, at))
    == [false, true, true, false, true]
  expect [0.0, 2.0].map(at => player.position(text, at))
    == [Point { x: 15.0, y: 0.0 }, Point { x: 30.0, y: 5.0 }]
}
