// A picture of the oven, in which each tray has its dish's letter and color.
import ./menu { MenuPlan }
import ./state
import ./words

pub view OvenPicture(split: MenuPlan) {
  live used = split.trays()

  <figure class="oven">
    <div class="shelves" role="img" aria-label="{@used} of the oven’s {split.oven} trays are used">
      for at, part in split.parts {
        for _ in 0..part.trays { <Tray position={at}/> }
      }
      for _ in @used..split.oven { <span class="free"></span> }
    </div>
    <figcaption>
      <ul>
        for at, part in split.parts {
          <li>
            <Tray position={at}/><span>"{state.name(part.id)}: {words.trays(part.trays)}"</span>
          </li>
        }
        if @used < split.oven {
          <li>
            <span class="free"></span>
            <span>"Empty: {(split.oven - @used).with_noun("space", "spaces")}"</span>
          </li>
        }
      </ul>
    </figcaption>
  </figure>
}

// A step of 137 degrees keeps each dish's color far from those before it.
view Tray(position: Size) {
  live letter = "{Char(u8(position % 26) + 'A')}".repeat(position / 26 + 1)

  <b aria-hidden="true" style.background-color="hsl({(42 + position * 137) % 360} 55% 78%)">
    {@letter}
  </b>
}
