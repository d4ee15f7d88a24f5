pub view StarShape(is_earned: Bool) {
  <svg class="star" class.earned={is_earned} viewBox="-12 -12 24 23" aria-hidden="true">
    <path d="M 0 -10.5 L 3.2 -3.9 L 10.5 -2.9 L 5.2 2.2 L 6.5 9.5 L 0 6 L -6.5 9.5 L -5.2 2.2 L -10.5 -2.9 L -3.2 -3.9 Z"/>
  </svg>
}
