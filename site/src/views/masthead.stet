// The bar along the top of the page.
import icons { Icon }
import widgets/tabs
import ../rules/collectors { letter_count }
import ../rules/post { most_stars }
import ../state/play
import ./help { Help }

pub table Room | title: Str {
  country      | "Country"
  album        | "Album"
}

pub view Masthead(edit room: Room) {
  var shows_help = false

  <header>
    <h1>"A Country " <i>"of"</i> " Stamps"</h1>
    <tabs.Tabs
      id="rooms"
      aria-label="Views"
      items={Room.all}
      selected={@room}
      on.select={@room = value}
    >
      view label(item) { {item.title} }
    </tabs.Tabs>
    <p id="score">"★ {play.current.stars()} of {letter_count * most_stars}"</p>
    <button
      class="ghost icon"
      aria-label="How to play"
      title="How to play"
      on.click={@shows_help = true}
    >
      <Icon name={icons.circle_question_mark}/>
    </button>
  </header>
  if @shows_help { <Help on.close={@shows_help = false}/> }
}
