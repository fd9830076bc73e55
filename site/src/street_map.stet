// The gossip's map. It's drawn while the street is paused, so it needs no frames.
import browser
import ./labels { labels_for }
import ./paint/figures { paint_stamp }
import ./paint/layer { keep_painted }
import ./paint/miniature { middle_of_secret, paint_miniature }
import ./paint/shops { lit_word }
import ./paint/units { cell_size, on_page, page_height, painted_width }
import ./play { Play }
import ./rules/street { row_count }
import ./rules/words { Barber, Word }

// This is sharp on a phone, and keeps the longest street to a size that a phone's canvas can have.
const pixels_per_tile = 36
const pixels_per_unit: F64 = F64(pixels_per_tile) / cell_size

pub view StreetMap(own: Play) {
  live lane = own.level().street
  live me = middle_of_secret(own.trip)

  <div
    class="map"
    role="region"
    aria-label="The map"
    tabindex="0"
    autofocus
    on.mount={await scroll_to(element, @me.0 / painted_width(@lane))}
  >
    <div class="strip" style.--columns={@lane.column_count}>
      <canvas
        width={@lane.column_count * pixels_per_tile}
        height={row_count * pixels_per_tile}
        role="img"
        aria-label="{own.level().name}, where you are {own.trip.word.phrase}"
        on.mount={await paint_map(element, own)}
      ></canvas>
      <span
        class="me seal"
        class.hanging={@me.1 < 3.0 * cell_size}
        aria-hidden="true"
        style.left="{@me.0 / painted_width(@lane) * 100.0}%"
        style.top="{@me.1 / page_height * 100.0}%"
      >
        "You"
      </span>
      <ul aria-label="The signs, from left to right">
        for place, label in labels_for(@lane) key place {
          <li
            class.above={label.is_above}
            class.seal={label.chair is none}
            style.left="{on_page(label.x) / painted_width(@lane) * 100.0}%"
          >
            if label.chair is some(index) {
              <Sign barber={@lane.chairs[index].barber} lit={lit_word(own.trip, index)}/>
            } else {
              <strong>"The mayor"</strong>
            }
          </li>
        }
      </ul>
    </div>
  </div>
}

view Sign(barber: Barber, lit: Word?) {
  <strong>{barber.name}</strong>
  for line in barber.sign_lines key line.told {
    <p class.lit={line.told == lit}>
      "{line.told.name} → {line.heard.name}"
      if line.told == lit { <span class="sr-only">"(lit)"</span> }
      <canvas
        width="48"
        height="48"
        aria-hidden="true"
        on.mount={await paint_stamp(element, line.heard)}
      ></canvas>
    </p>
  }
}

fn paint_map(canvas: HTMLCanvasElement, own: Play) {
  await keep_painted(canvas, tip => {
    tip.pen.scale(pixels_per_unit, pixels_per_unit)
    paint_miniature(tip, own.level().street, own.level().family, own.trip)
  })
}

// Puts a share of the way along the street in the middle of the frame, once the sheet has a size.
fn scroll_to(frame: Element, share: F64) {
  await next_draw()
  frame.scroll_left = F64(frame.scroll_width) * share - F64(frame.client_width) / 2.0
}
