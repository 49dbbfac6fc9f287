// A picture of the oven's trays, in which each portion is as bright as it's likely to sell.
import ./spread { Spread }

// In a larger tray, each dot stands for several portions.
const max_dots = 48

// `room` is the space that the menu's other dishes leave.
pub view Rack(spread: Spread, trays: Int, tray_size: Int, oven: Int, room: Int) {
  live others = if room < oven { ", and other dishes take {oven - room} more" } else { Text("") }

  <figure>
    <div
      class="rack"
      class.crowded={oven > 15}
      role="img"
      aria-label="{trays} of the oven’s {oven} trays are used{@others}"
    >
      for tray in 0..oven {
        if tray < trays {
          <Tray spread={spread} served_before={tray * tray_size} size={tray_size}/>
        } else {
          <div class="shelf" class.taken={tray >= room}></div>
        }
      }
    </div>
    if trays > 0 or room < oven {
      <figcaption>
        "Your oven."
        if trays > 0 { " The fainter a portion, the likelier it’s left over." }
        if room < oven { " The plain trays are the other dishes’." }
      </figcaption>
    }
  </figure>
}

view Tray(spread: Spread, served_before: Int, size: Int) {
  live dots = min(size, max_dots)
  live rows = F64(@dots).sqrt().floor().to_int_clamped(1, max_dots)
  live columns = @dots.ceil_div(@rows)

  <svg class="tray" viewBox="0 0 {@columns * 10} {@rows * 10}" aria-hidden="true">
    for dot in 0..@dots {
      chance = spread.chance_above(served_before + dot * size / @dots)
      <circle
        cx={dot % @columns * 10 + 5}
        cy={dot / @columns * 10 + 5}
        r="3.8"
        fill-opacity="{chance}%"
      />
    }
  </svg>
}
