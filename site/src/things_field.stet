// Where a host types things for the pool, and how they're told of those that were skipped.
import widgets/toasts
import ./packs { Pack }

// A field for things, one on each line, with a button that adds each pack to it.
pub view ThingsField(label: Str, edit things: Text) {
  fn add(pack: Pack) {
    typed = @things.lines().filter(line => not line.is_blank()).map(line => Text(line))
    @things = (typed + pack.things().filter(thing => not typed.has(thing))).join("\n")
  }

  <div>
    <label>
      {label}
      <textarea
        name="things"
        value={edit @things}
        required
        placeholder="One on each line"
        style.min-height="9rem"
        style.max-height="15rem"
      ></textarea>
    </label>
  </div>
  <div class="row" role="group" aria-label="Ready-made things">
    for pack in Pack.all {
      <button type="button" class="small" on.click={add(pack)}>"+ {pack.title}"</button>
    }
  </div>
}

// Says which of a ThingsField's lines were skipped. It stays until it's dismissed, since one of
// them may be a different thing after all.
pub fn tell_of_repeats(notice: Text?) {
  if notice is some(text) { toasts.show(text, kind: :warning, duration: 0s) }
}
