// The two geese and their passenger, seen from above. They're drawn flying toward the right.
pub view Geese(degrees: F64, size: Int) {
  for is_shadow in [true, false] {
    <svg
      class="geese"
      class.shadow={is_shadow}
      viewBox="-100 -100 200 200"
      width={size}
      height={size}
      style.rotate="{degrees}deg"
    >
      <g transform="translate(-14 -51)"><Goose/></g>
      <g transform="translate(-14 51)" class="second"><Goose/></g>
      <path
        d="M43 -62Q45 0 43 62"
        fill="none"
        stroke="#6b4423"
        stroke-width="4"
        stroke-linecap="round"
      />
      <Passenger/>
    </svg>
  }
}

view Goose() {
  <g fill="#fffdf6" stroke="#4d4a45" stroke-width="1.3" stroke-linejoin="round">
    <path d="M-24 -4l-13 -3v6zM-24 4l-13 3v-6z" fill="#f09a36"/>
    <g class="wings">
      for side in [1, -1] {
        <g transform="scale(1 {side})">
          <path d="M11 5Q19 22 8 33Q-2 43 -20 48Q-13 40 -17 38Q-10 33 -14 29Q-8 25 -12 20Q-7 15 -11 6Z"/>
          <path d="M1 39Q-8 45 -20 48Q-13 40 -17 38Q-12 35 -13 31Z" fill="#77767a"/>
        </g>
      }
    </g>
    <path d="M51 -3.6L63 0L51 3.6Z" fill="#f09a36"/>
    <path d="M-32 0Q-18 -12 2 -11Q14 -10 21 -3.6L39 -3Q44 -7 50 -4.6Q55 0 50 4.6Q44 7 39 3L21 3.6Q14 10 2 11Q-18 12 -32 0Z"/>
    <path d="M47 -3h.1M47 3h.1" stroke-width="2.2" stroke-linecap="round"/>
  </g>
}

view Passenger() {
  <g class="passenger" stroke="#33452b" stroke-width="1.4" stroke-linejoin="round">
    <path
      d="M44 -10q10 -14 14 -9q-1 7 -7 13M44 10q10 14 14 9q-1 -7 -7 -13M31 -10q-9 -11 -13 -7q1 6 7 11M31 10q-9 11 -13 7q1 -6 7 -11M21 -2l-8 2l8 2"
      fill="#b4cf6b"
    />
    <ellipse cx="63" cy="0" rx="9" ry="6.6" fill="#b4cf6b"/>
    <path d="M66 -3.2h.1M66 3.2h.1" stroke-width="2.8" stroke-linecap="round"/>
    <ellipse cx="37" cy="0" rx="18" ry="15" fill="#3f7a4d"/>
    <path
      d="M29 0l4 -6h8l4 6l-4 6h-8zM29 0h-10M45 0h10M33 -6l-4 -7M41 -6l4 -7M33 6l-4 7M41 6l4 7"
      fill="#5f9a5c"
    />
    <path
      class="scarf"
      d="M55 -6Q58 0 55 6Q48 20 32 20T8 24"
      fill="none"
      stroke="#d6452f"
      stroke-width="4.4"
      stroke-linecap="round"
    />
  </g>
}
