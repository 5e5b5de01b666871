// The head counter, and the tags that point out each head in the mirror.
import ./frame { front }
import ./funhouse
import ./heads { Facing, Head }
import ./scene { middle_of }
import ./surface

table arrow(facing: Facing) -> Str {
  :upright  => "▲"
  :inverted => "▼"
}

// A tag is as tall as this much of the mirror, in meters.
const tag_height = 0.075

pub view Counter() {
  <section class="panel counter" aria-label="Head counter">
    // A screen reader is asked to wait for the count to settle.
    <p class="total" role="status" aria-busy={funhouse.is_moving}>
      <strong id="count">{funhouse.heads.size}</strong>
      if funhouse.heads.size == 1 { " head" } else { " heads" }
    </p>
    <div>
      <h2>"Seen on the center line"</h2>
      if funhouse.heads.is_empty() {
        <p class="none">"No ray on the dotted line finds your head."</p>
      }
      <ol id="heads">
        for i, head in funhouse.heads key i {
          <li class="chip {head.facing.name}">
            "{i + 1} {arrow(head.facing)} {head.facing.name}"
            if head.is_folded { ", folded" }
          </li>
        }
      </ol>
    </div>
  </section>
}

pub view HeadTags() {
  <div class="tags" aria-hidden="true">
    <div
      class="center-line"
      style.top="{front.percent_down(surface.top)}%"
      style.bottom="{100.0 - front.percent_down(surface.bottom)}%"
    ></div>
    for i, head in funhouse.heads key i {
      <div
        class="tag {head.facing.name}"
        class.left={is_crowded_out(funhouse.heads, i)}
        style.top="{front.percent_down(middle_of(head))}%"
      >
        <span class="chip">
          "{i + 1} {arrow(head.facing)}" <span class="word">" {head.facing.name}"</span>
        </span>
      </div>
    }
  </div>
}

// Tags go on the right, unless one would cover the tag above it there.
fn is_crowded_out(heads: [Head], i: Int) -> Bool {
  i > 0
    and middle_of(heads[i - 1]) - middle_of(heads[i]) < tag_height
    and not is_crowded_out(heads, i - 1)
}
