// How often anniversaries come, when the next is due, and the mark of a year that is one.
import icons { Icon }
import ../../share/limits { max_interval, min_interval }
import ../../src/anniversaries { Interval }
import ../../src/bracelets { Game }

pub view IntervalField(interval: Interval?, on.choose: Interval?) {
  <div>
    <label>
      "Anniversaries"
      <select value={interval} on.change={on.choose(value)} aria-describedby="anniversary-advice">
        <option value="">"None"</option>
        for years in min_interval..=max_interval {
          <option value={years}>"Every {years} years"</option>
        }
      </select>
    </label>
    <small id="anniversary-advice" class="muted">
      "An anniversary brings back old targets, and can only be won with the old charms."
    </small>
  </div>
}

// This is for the host.
pub view ChangeInterval(game: Game) {
  live pending = Server.anniversaries.choose.pending_for(game.id)

  <IntervalField
    interval={if @pending is some(sent) { sent.interval } else { game.anniversary_interval }}
    on.choose={Server.anniversaries.choose(game.id, value)}
  />
}

pub view NextAnniversary(game: Game) {
  <p class="muted next-anniversary">
    <Icon name={icons.gift}/>
    if game.next_anniversary is some(number) {
      " Next anniversary: year {number}"
    } else {
      " No anniversaries ahead"
    }
  </p>
}

pub const anniversary_mark = "Anniversary"

pub view AnniversaryBadge() {
  <span class="badge anniversary"><Icon name={icons.gift}/>{anniversary_mark}</span>
}
