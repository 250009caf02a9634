// An anniversary's parcel shakes and falls open, and its charm swings out.
import icons { Icon }
import ../../src/years { Memory }
import ./charms { Chain, Charm, Link }
import ./chimes

const spark_count = 12

pub view Unwrapping(memory: Memory) {
  var replays = 0

  fn replay() {
    @replays += 1
    chimes.ring([memory.new_charm])
  }

  <div class="velvet dark unwrapping">
    // A new key draws the parcel afresh, which opens it again.
    <Chain key={@replays} aria-label="The unwrapped charm">
      <Link>
        <div class="gift">
          for i in 0..spark_count {
            <span class="spark" style.rotate="{i * 360 / spark_count}deg"></span>
          }
          <div class="present"><Charm word={memory.new_charm}/></div>
          <div class="paper">
            <span class="box"></span>
            <span class="lid"></span>
          </div>
        </div>
      </Link>
    </Chain>
    <h3>"{memory.giver}'s parcel held “{memory.new_charm}”"</h3>
    <button class="ghost small" on.click={replay()}>
      <Icon name={icons.gift}/>"Unwrap it again"
    </button>
  </div>
}
