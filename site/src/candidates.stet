// A year's six cards.
import ../../src/years { Memory, ThisYear }
import ./history { years_as_target }

pub view Cards(children: view(), ...div) {<div class="candidates" ...>children()</div>}

pub view Card(thing: Str, is_target: Bool, children: view()) {
  <div class="candidate" class.target={is_target}>
    <strong>{thing}</strong>
    " "
    children()
  </div>
}

// The cards of the open year, for someone who isn't choosing among them.
pub view DealtCards(year: ThisYear, memories: [Memory]) {
  <Cards role="group" aria-label="Candidates">
    for place, thing in year.candidates key place {
      <Card thing={thing} is_target={year.target == place}>
        if year.target == place { <small>"Your secret target"</small> }
        if year.is_anniversary { <EarlierYears thing={thing} memories={memories}/> }
      </Card>
    }
  </Cards>
}

pub view ChoiceCard(thing: Str, is_chosen: Bool, on.choose, children: view()) {
  <label class="candidate choice">
    <input type="radio" name="guess" checked={is_chosen} on.change={on.choose()}/>
    <strong>{thing}</strong>
    " "
    children()
  </label>
}

pub view EarlierYears(thing: Str, memories: [Memory]) {
  live numbers = years_as_target(thing, memories).map(number => "{number}")

  match @numbers {
    [] => {}
    [only] => <small class="earlier-years">"Target in year {only}"</small>
    else => <small class="earlier-years">"Target in years {@numbers.join(", ")}"</small>
  }
}
