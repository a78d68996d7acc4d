// A picture of every place on the shelves, with the blocks to clear struck through.
import ../rules/batch { Variety }
import ../tally

type Place = empty | leaving | staying(Variety)

const places_per_shelf = 14
const max_drawn = 112
const place_width = 24
const shelf_height = 42
const width = places_per_shelf * place_width + 20

// The places that are about to come free are drawn next to the empty ones.
fn places_to_draw(scale: Int) -> List<Place> {
  var places = List.filled(tally.open_book.empty_places().ceil_div(scale), Place.empty)
  places.grow_by(tally.plan.to_clear.sum(it => it.blocks).ceil_div(scale), :leaving)
  for report in tally.on_shelf {
    if tally.is_to_be_cleared(report.id) { continue }
    places.grow_by(report.batch.blocks_left().ceil_div(scale), :staying(report.batch.label.variety))
  }

  places
}

pub view Shelves() {
  live empty = tally.open_book.empty_places()
  live standing = tally.open_book.blocks_standing()
  live leaving = tally.plan.to_clear.sum(it => it.blocks)
  live scale = max(1, (@empty + @standing).ceil_div(max_drawn))
  live places = places_to_draw(@scale)
  live shelf_count = max(1, @places.size.ceil_div(places_per_shelf))
  live height = @shelf_count * shelf_height + 10

  <figure>
    <svg viewBox="0 0 {width} {@height}" aria-hidden="true">
      for shelf in 1..=@shelf_count {
        <rect class="wood" x="1" y={shelf * shelf_height - 4} width={width - 2} height="4"/>
      }
      for x in [3, width - 8] {
        <rect class="wood" x={x} y="1" width="5" height={@height - 2}/>
      }
      for at, place in @places key at {
        <g transform="translate({10 + at % places_per_shelf * place_width} {at / places_per_shelf * shelf_height})">
          <Block place={place}/>
        </g>
      }
    </svg>
    <figcaption class="note">
      "{@empty} empty, {@leaving} to clear and {@standing - @leaving} staying."
      if @scale > 1 { " Each one drawn stands for about {@scale}." }
    </figcaption>
  </figure>
}

const bag = "M3 38C2 30 2 24 4 18Q12 15 20 18C22 24 22 30 21 38Z"

view Block(place: Place) {
  match place {
    :empty => <path class="vacant" d={bag}/>
    :leaving => <path class="leaving" d="{bag}M7 22L17 34M17 22L7 34"/>
    :staying(variety) => {
      <path class="staying" d="{bag}M7 27h.5M15 25h.5M11 32h.5M17 33h.5"/>
      <path class="stalk" d="M10.5 19Q10 13 6 10H18Q14 13 13.5 19"/>
      <path class="top wash-{variety.name}" d="M4 10C5 4 19 3 20 9Q16 12 12 11Q8 13 4 10Z"/>
    }
  }
}
