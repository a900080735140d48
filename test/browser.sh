#!/bin/sh
# Plays the animation in a real browser, and checks the clock, the captions and where the trains are.
set -e

if ! command -v chromium > /dev/null; then
  echo 'chromium is not installed' > "$SKIP_FILE"
  exit 0
fi

cat > gala.txt <<'END'
station Foot: km 0, length 100
loop Birch: km 2, length 80
station Summit: km 5, length 100
train Heather: length 60
  run: Foot 10:00, Summit
train Ptarmigan: length 45
  run: Summit 10:00, Foot
END

echo "<meta charset='utf-8'>" > page.html
"$PROGRAM" gala.txt --start 09:58 >> page.html
cat >> page.html <<'END'
<pre id="seen"></pre>
<script>
const svg = document.querySelector('svg');
const shown = selector =>
  [...svg.querySelectorAll(selector)].filter(node => getComputedStyle(node).display != 'none');
const middle = node => { const box = node.getBoundingClientRect(); return box.x + box.width / 2; };
const places = ['Foot', 'Birch', 'Summit'].map(name =>
  [name, middle([...svg.querySelectorAll('text')].find(text => text.textContent == name))]);

function whereabouts(train) {
  const x = middle(train.querySelector('.tag rect'));
  const [name, at] = places.find(([, at]) => x < at + 1);
  return (x > at - 1 ? 'at ' : 'below ') + name;
}

onload = () => setTimeout(() => {
  svg.pauseAnimations();
  let report = '';

  // Each second plays a minute. The day loops after 40, so the last of these repeats the third.
  for (const seconds of [1.5, 5.5, 9.5, 13.5, 22.2, 49.5]) {
    svg.setCurrentTime(seconds);
    const clock = shown('.clock text').map(text => text.textContent).join('');
    const badges = shown('.caption').map(caption => caption.querySelector('text').textContent);
    report += `\n@ ${clock} | ${badges.join(', ')} | ${shown('.train').map(whereabouts).join(', ')}\n`;
  }

  // This comes last, since a longer page gains a scroll bar that rescales the picture.
  seen.textContent = report;
});
</script>
END

cat > expected <<'END'
@ 09:59 | STANDING, STANDING | at Foot, at Summit
@ 10:03 | RUNNING, RUNNING | below Birch, below Summit
@ 10:07 | WAITING, RUNNING | at Birch, below Summit
@ 10:11 | RUNNING, RUNNING | below Summit, below Birch
@ 10:20 | STANDING, IN SHED | at Summit
@ 10:07 | WAITING, RUNNING | at Birch, below Summit
END

# The page is our own, and Chromium's sandbox won't start for root.
chromium --headless --no-sandbox --user-data-dir="$PWD/profile" --window-size=1600,1000 \
  --virtual-time-budget=2000 --dump-dom "file://$PWD/page.html" 2> /dev/null | grep '^@ ' > seen
diff expected seen
