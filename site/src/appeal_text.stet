// An appeal, as its team and its teacher both read it.
import ../../src/appeals { ShownAppeal }

pub view AppealText(heading: Str, appeal: ShownAppeal) {
  <div class="appeal">
    <strong>{heading}</strong>
    <p class="reason">{appeal.reason}</p>
    <small>"Sent by {appeal.by}"</small>
  </div>
}
