// The bakery's oven, with a loaf in its mouth.
pub view OvenDrawing() {
  <svg class="oven-drawing" viewBox="0 0 240 180" aria-hidden="true">
    <g fill="none" stroke="#c9b9a3" stroke-width="4" stroke-linecap="round">
      <path d="M160 28c-7-7 7-12 0-22"/>
      <path d="M173 28c-5-5 5-9 1-15"/>
    </g>
    <rect x="153" y="34" width="28" height="44" rx="3" fill="#8f3a18"/>
    <path d="M20 156a100 108 0 0 1 200 0z" fill="#c65d2e"/>
    <path d="M60 156v-14a60 60 0 0 1 120 0v14z" fill="#e9b98a"/>
    <g stroke="#c65d2e" stroke-width="3">
      <path d="M120 80v20M89 89l9 16M151 89l-9 16M67 111l16 9M173 111l-16 9M58 140h20M182 140h-20"/>
    </g>
    <path d="M76 156v-14a44 44 0 0 1 88 0v14z" fill="#3a1d10"/>
    <path d="M84 156a36 38 0 0 1 72 0z" fill="#e8590c" opacity="0.45"/>
    <path d="M96 156c0-25 48-25 48 0z" fill="#f3c06b"/>
    <path
      d="M108 149l4-6M118 149l4-7M128 149l4-6"
      stroke="#a8631f"
      stroke-width="2.5"
      stroke-linecap="round"
    />
    <rect x="8" y="156" width="224" height="16" rx="5" fill="#8b7b6b"/>
  </svg>
}
