// The letters that are waiting, each of which ticks off its wishes against the torn piece.
import icons { Icon }
import ../rules/collectors { LetterNumber, letters }
import ../rules/post { Refusal }
import ../rules/wish { Wish }
import ../state/mailing
import ../state/play
import ../state/tearing
import ./stars { Stars }

type Verdict = accepted(stars: Int) | refused(Refusal)

table excuse(refusal: Refusal) -> Text {
  :nothing_torn             => "Tear off a piece"
  :in_pieces                => "Not in one piece"
  :not_asked or :wish_unmet => "Not the scene"
  :short_by(cents)          => "{cents}¢ short"
}

pub view Letters() {
  live waiting = play.current.waiting_letters()

  <section class="letters" aria-label="Letters from collectors" tabindex="0">
    for number in @waiting { <Request number={number}/> }
    if @waiting.is_empty() {
      <article>
        <h2>"No letters today"</h2>
        <p class="message">
          "Every collector has given you three stars. The country is yours to keep growing."
        </p>
      </article>
    }
  </section>
}

view Request(number: LetterNumber) {
  live letter = letters[number]
  live verdict = Verdict.accepted(
    play.current.weigh(tearing.current.piece, :collector(number)).stars()
  ) catch refusal {
    Verdict.refused(refusal)
  }

  <article id="letter-{number}" class.ready={@verdict is :accepted(_)}>
    <h2>"{@letter.from} " <small>{@letter.city}</small></h2>
    <p class="message">{@letter.message}</p>
    <ul>
      for i, wish in @letter.wishes key i { <WishLine wish={wish}/> }
      <WishLine wish={@letter.postscript} is_postscript={true}/>
    </ul>
    <footer>
      <p class="postage">
        "Postage " <strong>"{@letter.postage}¢"</strong>
        <small>" {postage_note(tearing.as_block?.postage(), @letter.postage)}"</small>
      </p>
      match @verdict {
        :accepted(stars) => <button
          class="primary small"
          aria-label="Mail to {@letter.from}"
          on.click={mailing.send(:collector(number))}
        >
          "Mail it" <Stars earned={stars}/>
        </button>
        :refused(refusal) => <button class="small" disabled>{excuse(refusal)}</button>
      }
    </footer>
  </article>
}

fn postage_note(paid: Int?, due: Int) -> Text {
  match paid {
    some(cents) if cents == due => "★ exact!"
    some(cents) if cents > due => "{cents - due}¢ over"
    else => "☆ if exact"
  }
}

view WishLine(wish: Wish, is_postscript: Bool = false) {
  live so_far = tearing.as_block.map(block => wish.progress(block))
  live is_met = tearing.as_block is some(block) and wish.is_met(block)

  <li class.met={@is_met} class.postscript={is_postscript}>
    <span class="tick" role="img" aria-label={if @is_met { "Met" } else { "Not met" }}>
      if @is_met { <Icon name={icons.check}/> }
    </span>
    if is_postscript { "P.S. {wish.describe()}, for a star" } else { {wish.describe()} }
    if @so_far is some(count) and 0 < count.have < count.need {
      <small>" ({count.have} of {count.need})"</small>
    }
  </li>
}
