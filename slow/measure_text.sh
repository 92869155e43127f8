#!/bin/sh
# Has Chromium measure the text of many pictures, in the picture's own font and in the widest that
# it allows for. Run it after `stet build`, as: slow/measure_text.sh tmp/main
set -eu

program=$1
folder=$(mktemp -d)
trap 'rm -rf "$folder"' EXIT

for seed in $(seq 0 299) 6825 21958 28370 18446744073709551615; do
  "$program" --seed "$seed" --picture "$folder/evening.svg" > /dev/null
  echo "<div id='$seed'>"
  cat "$folder/evening.svg"
  echo "</div>"
done > "$folder/page.html"

cat >> "$folder/page.html" <<'END'
<script>
const faults = [];
for (const font of ["", "DejaVu Serif"]) {
  for (const svg of document.querySelectorAll("svg")) svg.style.fontFamily = font;
  for (const svg of document.querySelectorAll("svg")) {
    const where = `seed ${svg.parentNode.id} ${font}`, seen = [];
    for (const text of svg.querySelectorAll("text")) {
      const a = text.getBBox(), said = text.textContent;
      if (parseFloat(getComputedStyle(text).fontSize) < 12) faults.push(`${where}: ${said} is small`);
      if (a.x < 40 || a.x + a.width > 1560 || a.y < 40 || a.y + a.height > svg.viewBox.baseVal.height - 40) {
        faults.push(`${where}: ${said} leaves the frame`);
      }
      for (const [b, other] of seen) {
        if (a.x < b.x + b.width && b.x < a.x + a.width && a.y < b.y + b.height && b.y < a.y + a.height) {
          faults.push(`${where}: ${said} overlaps ${other}`);
        }
      }
      seen.push([a, said]);
    }
  }
}
document.body.textContent = `\n${faults.join("\n")}\n${faults.length} faults\n`;
</script>
END

timeout 500 chromium --headless --no-sandbox --user-data-dir="$folder/profile" \
  --dump-dom "file://$folder/page.html" 2> /dev/null > "$folder/report.txt"
grep -e '^seed ' -e '^[0-9]* faults$' "$folder/report.txt"
grep -q '^0 faults$' "$folder/report.txt"
