// The forger's sign. It's solid, low and long in the horn, since an outline looks like a prize cup.
pub view Anvil() {
  <svg class="anvil" viewBox="0 0 24 24" fill="currentColor" aria-hidden="true">
    <path d="M 0 8.6 H 8 V 7.4 H 24 V 10.4 C 20.5 10.8 18 12 18 14 C 18 15.8 19.5 16.8 21.5 17.2 V 20 H 17.5 Q 14 17.2 10.5 20 H 6.5 V 17.2 C 9 16.8 10.5 15.8 10.5 14.4 C 10.5 13.4 9.6 13 8 12.8 C 4.5 12.4 1.8 11 0 8.6 Z"/>
    <path
      d="M 14 5 V 1.5 M 11 5.2 L 9 2.8 M 17 5.2 L 19 2.8"
      stroke="currentColor"
      stroke-width="1.2"
      stroke-linecap="round"
    />
  </svg>
}
