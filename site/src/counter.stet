// The head counter, and the tags that point out each head in the mirror.
import browser
import ./frame { front }
import ./funhouse
import ./heads { Facing, Head }
import ./scene { middle_of }
import ./surface
import ./tags

table arrow(facing: Facing) -> Str {
  :upright  => "▲"
  :inverted => "▼"
}

pub view Counter() {
  <section class="panel counter" aria-label="Head counter">
    // A screen reader is asked to wait for the count to settle.
    <p class="total" role="status" aria-busy={funhouse.is_moving}>
      <strong id="count">{funhouse.heads.size}</strong>
      if funhouse.heads.size == 1 { " head" } else { " heads" }
    </p>
    <div>
      <h2>"Seen on the center line"</h2>
      if funhouse.heads.is_empty() {
        <p class="none">"No ray on the dotted line finds your head."</p>
      }
      <ol id="heads">
        for i, head in funhouse.heads key i {
          <li class="chip {head.facing.name}">
            "{i + 1} {arrow(head.facing)} {head.facing.name}"
            if head.is_folded { ", folded" }
          </li>
        }
      </ol>
    </div>
  </section>
}

pub view HeadTags() {
  // These are in pixels, and depend on the window and on the size of the visitor's text.
  var booth_height = 0.0
  var full_height: Size = 1

  live levels = funhouse.heads.map(head => {
    whole_pixels(front.percent_down(middle_of(head)) / 100.0 * @booth_height)
  })

  live column = tags.stack(@levels, @full_height, whole_pixels(@booth_height))

  fn measure(ruler: HTMLElement) {
    size = ruler.get_bounding_client_rect()
    @booth_height = size.height
    @full_height = whole_pixels(size.width)
  }

  <div class="tags" aria-hidden="true">
    <div class="ruler" on.mount={ResizeObserver(_ => measure(element)).observe(element)}></div>
    <div
      class="center-line"
      style.top="{front.percent_down(surface.top)}%"
      style.bottom="{100.0 - front.percent_down(surface.bottom)}%"
    ></div>
    for i, head in funhouse.heads key i {
      middle = @column.tops[i] + @column.tag_height / 2
      drop = @levels[i] - middle
      <div class="tag {head.facing.name}" style.top="{middle}px">
        <div class="thread" style.top="{drop}px"></div>
        <svg class="bend"><line x1="0" y1={drop + 1} x2="100%" y2="1"/></svg>
        <span class="chip" style.scale={F64(@column.tag_height) / F64(@full_height)}>
          "{i + 1} {arrow(head.facing)}" <span class="word">" {head.facing.name}"</span>
        </span>
      </div>
    }
  </div>
}

fn whole_pixels(length: F64) -> Size { length.round().to_int() else panic("a length is finite") }
