// The fields in which a rule is typed, and the saved rule that it would replace.
import editing { Draft }
import ../../share/figures { Rule }

// `owner` says whose rule it is, as in "Fajr's".
pub view RuleFields(owner: Str, edit rule: Draft<Rule>) {
  <select aria-label="{owner} kind of rule" value={edit @rule}>
    <option value="shares">"Shares quarter hours"</option>
    <option value="follows">"Follows its start"</option>
  </select>
  <span class="together">
    if @rule.follows.is_on() {
      <span>"by"</span>
      <input
        type="number"
        aria-label="{owner} minutes to follow by"
        value={edit @rule.follows}
        required
      />
    } else {
      <span>"Delay"</span>
      <input
        type="number"
        aria-label="{owner} shortest delay"
        value={edit @rule.shares.shortest}
        required
      />
      <span>"to"</span>
      <input
        type="number"
        aria-label="{owner} longest delay"
        value={edit @rule.shares.longest}
        required
      />
    }
    <span>"min"</span>
  </span>
}

// If a save clashes with a colleague's, Stet's form quotes their number beside its field. But a
// rule of another kind has other fields, so it then says only that something changed. This puts the
// whole of the saved rule on the screen, so that "Keep mine" never replaces it unseen.
pub view SavedRule(subject: Str, rule: Rule) {
  <p class="muted saved-rule">"The saved {subject} {rule.text()}."</p>
}
