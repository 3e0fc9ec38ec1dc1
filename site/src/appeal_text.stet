// An appeal, as its team and its teacher both read it.
import ../../src/appeals { ShownAppeal }

pub view AppealText(heading: Str, appeal: ShownAppeal) {
  <div class="appeal">
    <div class="heading">
      <strong>{heading}</strong>
      match appeal.status {
        :waiting => <span class="badge warning">"Waiting"</span>
        :upheld => <span class="badge success">"Upheld"</span>
        :declined(_) => <span class="badge">"Declined"</span>
      }
    </div>
    <small>"Sent by {appeal.by}"</small>
    <p class="reason">{appeal.reason}</p>
    if appeal.status is :declined(reply) and not reply.is_blank() {
      <small>"Teacher's reply"</small>
      <p class="reply">{reply}</p>
    }
  </div>
}
