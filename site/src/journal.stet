// What she writes down after each journey.
import ./expedition { Journey }
import ./lore { Merchant }
import ./world { World }

pub type Mood = plain | tall_tale | twins

pub data Entry { day: Int, mood: Mood, text: Text }

// The entries from first to last. There's one for each journey, and one more for each pair of
// twins.
pub fn entries(land: World, journeys: [Journey]) -> List<Entry> {
  var written = List<Entry>(), day = 0
  for journey in journeys {
    day += journey.days
    is_caught = journey.is_first_time and journey.days != land.roads[journey.road].rumor.days
    written.push(Entry {
      day,
      mood: if is_caught { :tall_tale } else { :plain },
      text: of_road(land, journey),
    })

    if journey.known_as is some(earlier) {
      written.push(Entry { day, mood: :twins, text: of_twins(land, journey.to, earlier) })
    }
  }

  written
}

fn of_road(land: World, journey: Journey) -> Text {
  trip = "{land.names[journey.from].text} to {land.names[journey.to].text} in {journey.days} days"
  if not journey.is_first_time { return "{trip}, by a road that I know." }

  road = land.roads[journey.road]
  merchant = Merchant.all[road.teller]
  teller = "{merchant.title} the {merchant.trade}"
  if journey.days == road.rumor.days { return "{trip}, just as {teller} said." }
  "{trip}. {teller} swore it was {road.rumor.days}! {farewells[journey.road % farewells.size]}"
}

const farewells: List<Text> = [
  "A monster slinks off the map.",
  "The scribe scrapes away a monster.",
  "Something large leaves the sea in a sulk.",
  "That’s one monster fewer.",
]

fn of_twins(land: World, name: Int, earlier: Int) -> Text {
  (new, known) = (land.names[name], land.names[earlier])
  "I know that {new.look.words()}! {new.text} is only {known.text} by another name."
}
