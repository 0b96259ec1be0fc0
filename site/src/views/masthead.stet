// The bar along the top of the page.
import widgets/tabs
import ../rules/collectors { letter_count }
import ../rules/post { most_stars }
import ../state/play

pub table Room | title: Str {
  country      | "Country"
  album        | "Album"
}

pub view Masthead(edit room: Room) {
  <header>
    <h1>"A Country " <i>"of"</i> " Stamps"</h1>
    <tabs.Tabs
      id="rooms"
      aria-label="Views"
      items={Room.all}
      selected={@room}
      on.select={@room = value}
    >
      view label(item) { {item.title} }
    </tabs.Tabs>
    <p id="score">"★ {play.current.stars()} of {letter_count * most_stars}"</p>
  </header>
}
