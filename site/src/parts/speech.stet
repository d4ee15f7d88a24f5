// A mover's face, and what they're saying.
import ../state/remarks { Remark }

pub view Speech(remark: Remark) {
  <div id="speech" class="speech {remark.speaker.name}">
    <svg viewBox="0 0 48 48" aria-hidden="true">
      <circle class="backdrop" cx="24" cy="24" r="24"/>
      <path class="overalls" d="M 8 42 q 16 -14 32 0 a 24 24 0 0 1 -32 0"/>
      if remark.speaker == :last {
        <path class="hair" d="M 12 18 q -7 14 1 17 h 22 q 8 -3 1 -17 z"/>
      }
      <circle class="face" cx="24" cy="24" r="12"/>
      <path class="overalls" d="M 11.5 19 a 12.5 12.5 0 0 1 25 0 h 6 v 2.5 h -31 z"/>
      <circle class="hair" cx="20" cy="25" r="1.4"/>
      <circle class="hair" cx="29" cy="25" r="1.4"/>
      if remark.speaker == :first {
        <path class="hair" d="M 17.5 32 q 7 -8 14 0 q -7 -2 -14 0"/>
      } else {
        <path class="smile" d="M 20.5 30 q 4 3.5 8 0"/>
      }
    </svg>
    <p role="status"><b>"{remarks.name_of(remark.speaker)}: "</b>{remark.text}</p>
  </div>
}
