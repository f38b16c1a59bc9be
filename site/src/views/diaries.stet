import browser
import icons { Icon }
import ../game
import ../playback
import ../rules/calendar { Partner, instant_name }
import ../rules/prose { passages, transcript }

pub view Diaries() {
  fn download() {
    Files.download(File([transcript(game.week.title, game.story)], "two-diaries.txt"))
  }

  <div class="book sheet">
    for who in Partner.all { <Diary who={who}/> }
  </div>
  <p class="keep">
    <button class="ghost small" on.click={download()}>
      <Icon name={icons.download}/>"Keep the diaries"
    </button>
  </p>
}

view Diary(who: Partner) {
  <article class="diary {who.name}">
    <h3>"{who.title}'s diary"</h3>
    <p class="direction">
      if who == :ada { "from Monday to Sunday" } else { "from Sunday to Monday" }
    </p>
    <ol>
      for index, passage in passages(game.story, who) key index {
        <li class.now={passage.instant == playback.instant}>
          <b class="when">
            {instant_name(passage.instant)}
            if passage.is_meeting { <Icon name={icons.heart}/> }
          </b>
          <p>
            {passage.text} if passage.is_paradox { " " <mark>"Paradox"</mark> }
          </p>
        </li>
      }
    </ol>
  </article>
}
