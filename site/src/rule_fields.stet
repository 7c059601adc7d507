// The fields in which a rule is typed.
import editing { Draft }
import ../../share/figures { Rule }

// `owner` says whose rule it is, as in "Fajr's".
pub view RuleFields(owner: Str, edit rule: Draft<Rule>) {
  <select aria-label="{owner} kind of rule" value={edit @rule}>
    <option value="shares">"Shares quarter hours"</option>
    <option value="follows">"Follows its start"</option>
  </select>
  <span class="together">
    if @rule.follows.is_on() {
      <span>"by"</span>
      <input
        type="number"
        aria-label="{owner} minutes to follow by"
        value={edit @rule.follows}
        required
      />
    } else {
      <span>"Delay"</span>
      <input
        type="number"
        aria-label="{owner} shortest delay"
        value={edit @rule.shares.shortest}
        required
      />
      <span>"to"</span>
      <input
        type="number"
        aria-label="{owner} longest delay"
        value={edit @rule.shares.longest}
        required
      />
    }
    <span>"min"</span>
  </span>
}
