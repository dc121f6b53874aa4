// Checks that no style of the built site gives a stroke to anything that's judged. A stroke reaches
// past its shape, and the browser's boxes leave it out, so no page test would see one. It's also
// inherited, so this refuses every stroke but those that are listed here.
import io
import settings
import html/css_syntax

// None of these is, or holds, a case's shell or a cab's wall, post, doorway or floor.
const decorations: List<Text> = [
  ".rose", ".ink", ".string", ".brassy", ".pearly", ".spruce-line", ".varnish-line",  // Instruments
  ".crease", ".checks",  // A cab's hood and trunk
  ".joint", ".curb", ".lane", ".manhole", ".sleeve", ".scarf",  // Scenery
  ".berth", ".tape path", ".tape path.halo", ".tape rect", ".overrun", ".pinch",  // Measuring
  ".orbit", ".knob-arrow",  // The handle for turning a case
  ".band",  // The report's dial
]

const punctuation = ascii_set("\{};")
const colon = ascii_set(":")

// The selectors that are given a stroke. A nested one has those of its outer rules before it.
fn stroked_selectors(styles: Str) -> List<Text> {
  css = css_syntax.strip_comments(styles)
  var found = List<Text>(), blocks = List<Text>(), at = 0
  while at < css.size {
    end = at + css_syntax.find_outside(css.bytes[at..], punctuation)
    piece = css[at..end].trim()
    if css.bytes.get(end) == '{' {
      blocks.push(piece)
    } else if is_stroke(piece) {
      selector = blocks.filter(it => not it.starts_with("@")).join(" ")
      found.append(css_syntax.split_outside(selector, ",").map(it => unscoped(it)))
    }

    if css.bytes.get(end) == '}' { _ = blocks.pop() }
    at = end + 1
  }

  found
}

// A width alone draws nothing. It's the paint that makes a stroke.
fn is_stroke(declaration: Str) -> Bool {
  (name, value) = css_syntax.cut_outside(declaration, colon)
  name.trim().equals_no_case_ascii("stroke") and value?.trim() != "none"
}

// The build ties a view's styles to it with `:where([data-css-…])`.
fn unscoped(selector: Str) -> Text {
  (before, some(rest)) = selector.cut_text(":where([data-css-") else return selector
  before + unscoped(rest.cut_text("])").1 else panic("{selector} isn't closed"))
}

// The build puts the styles in the page, or in files beside it.
fn built_styles(site: Path) -> Text {
  var styles = ""
  for part in io.read_text("{site}/index.html").split_text("<style").list()[1..] {
    styles.add((part.cut('>').1 else "").cut_text("</style>").0)
  }

  for entry in io.walk(site, _ => true) {
    if entry.name.ends_with(".css") { styles.add(io.read_text(entry.path)) }
  }

  styles
}

fn main() -> u8 {
  site = settings.path("SITE") else panic("SITE should name the built site")
  stroked = stroked_selectors(built_styles(site) catch e { return io.report(1, "{e}") })
  strays = stroked.filter(it => not decorations.has(it))
  for it in strays {
    Log.line("`{it}` has a stroke, so it may be drawn larger than it's judged.")
  }

  // This also fails if the styles have moved to where they aren't read.
  unseen = decorations.filter(it => not stroked.has(it))
  for it in unseen {
    Log.line("`{it}` is listed as a decoration, but no stroke was found for it.")
  }

  if strays.is_empty() and unseen.is_empty() { 0 } else { 1 }
}

test stroked_selectors {
  `.shell:where([data-css-a1]){fill:#17141c;stroke:#17141c;stroke-width:40}` => [".shell"]
  `.post:where([data-css-a1]),.trim:where([data-css-a1]){stroke:red}` => [".post", ".trim"]
  `.tape:where([data-css-a1]) path:where([data-css-a1]){stroke:red}`  => [".tape path"]
  `@layer a,b;@media (width < 9px){svg *{STROKE : var(--ink);}}.b{fill:red}` => ["svg *"]
  `.taxi{fill:red;&:hover{stroke:red}}`                               => [".taxi &:hover"]
  `@keyframes grow{to{stroke:red}}`                                   => ["to"]
  `.a{stroke:none;stroke-width:40;content:"};stroke:red"}/* .b{stroke:red} */` => []
}
