// A carrot is only an outline until it has been won.
pub view CarrotPicture(is_won: Bool) {
  <svg class="carrot inked" class.won={is_won} viewBox="0 0 24 24" aria-hidden="true">
    <path class="leaves" d="M 16 8 Q 12 3 16 1 Q 19 3 17 7 Q 21 5 23 8 Q 21 12 16 8"/>
    <path
      class="root"
      d="M 2 22 Q 4 12 10 7.5 C 15 4 20 9 16.5 14 Q 12 20 2 22 M 7 12 l 2 2 M 13 17 l -2 -2"
    />
  </svg>
}
