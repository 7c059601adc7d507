// Who may see and do what. Queries and mutations ask these functions, and don't test the user
// themselves.
import calls
import server/backend { User }
import ./roles { Role }

pub table Duty | refusal: Str {
  see_figures  | "Only the imam and staff can see a month's figures."
  edit_figures | "Only staff can change a month's figures."
  approve      | "Only the imam can approve a month, send it back or withdraw it."
  set_up       | "Only an admin can change the mosque's details."
}

// A higher rank doesn't include a lower one's duties. Those who type the figures can't approve
// them, and the imam can't change what he's asked to approve.
pub table may(role: Role, duty: Duty) -> Bool {
  :staff or :imam or :admin | :see_figures  => true
  :staff or :admin          | :edit_figures => true
  :imam                     | :approve      => true
  :admin                    | :set_up       => true
  _                         | _             => false
}

claim every role: Role { not (may(role, :edit_figures) and may(role, :approve)) }

pub fn duties(user: User) -> List<Duty> {
  Duty.all.filter(duty => may(roles.with_rank(user.role), duty))
}

pub fn permit(user: User, duty: Duty) {
  if not may(roles.with_rank(user.role), duty) { fail calls.forbidden(duty.refusal) }
}
