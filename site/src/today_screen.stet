// The first screen, which is for visitors.
import ./layout { Shell }

view TodayScreen() at "/" in Shell {
  <p class="empty">"Today's times haven't been published yet."</p>
}
