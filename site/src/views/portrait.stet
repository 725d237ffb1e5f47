import ../story/remarks { Mood }

table brow(mood: Mood) -> Str {
  :content  => "M108 47q7 -4 14 -1"
  :thrilled => "M107 44q7 -8 15 -2"
  :wistful  => "M107 49q9 0 14 -7"
  :cross    => "M108 44l15 7"
}

table mouth(mood: Mood) -> Str {
  :content           => "M114 73q10 4 23 -1q-10 12 -23 1z"
  :thrilled          => "M112 71q12 4 25 0q-10 18 -25 0z"
  :wistful or :cross => "M116 78q8 -8 20 -4q-8 7 -20 4z"
}

// The turtle from the side, hanging in his sling.
pub view Portrait(mood: Mood) {
  <svg class="portrait {mood.name}" viewBox="0 0 148 148" aria-hidden="true">
    <g stroke="#33452b" stroke-width="2" stroke-linejoin="round" stroke-linecap="round">
      <path d="M2 13Q70 20 142 11" fill="none" stroke="#6b4423" stroke-width="6"/>
      <Body/>
      <path d="M62 17L44 100q17 22 36 0z" fill="none" stroke="#8a6a3b"/>
      <path d="M44 98q18 6 36 0l1 8q-19 16 -38 0z" fill="#fffdf6" stroke="#8a6a3b"/>
      <Head mood={mood}/>
    </g>
  </svg>
}

view Body() {
  <g fill="#b4cf6b">
    <path d="M20 96l-15 7l18 1z"/>
    <path class="leg" d="M28 102q-9 16 -4 24q11 4 17 -22z"/>
    <path class="leg" d="M82 104q2 22 14 22q6 -6 -1 -26z"/>
    <path d="M92 100q22 -2 26 -22l-15 -8q-2 14 -12 16z"/>
  </g>
  <path d="M20 98q40 24 80 0z" fill="#eddc9a"/>
  <path d="M17 94C17 42 99 42 101 94z" fill="#4c8952"/>
  <path
    d="M47 66h24l8 14l-8 13h-24l-8 -13zM47 66l-5 -8M71 66l5 -8M39 80h-19M79 80h18"
    fill="#69a462"
  />
  <rect x="13" y="91" width="92" height="9" rx="4.5" fill="#35683f"/>
}

view Head(mood: Mood) {
  <path d="M99 64c0 -22 32 -24 39 -5c6 14 -2 26 -18 26c-13 0 -21 -8 -21 -21z" fill="#b4cf6b"/>
  <path
    d="M99 78q8 10 20 8l-3 8q-5 0 -8 -1l5 17l-9 1l-1 -20q-5 -2 -7 -6z"
    fill="#d6452f"
    stroke="#7d2618"
  />
  <circle cx="107" cy="70" r="4" fill="#eba36f" stroke="none"/>
  <circle cx="117" cy="58" r="8.5" fill="#fff" stroke="#8a6a3b"/>
  <circle cx="135" cy="57" r="7" fill="#fff" stroke="#8a6a3b"/>
  <path d="M108 57l-8 -1M126 57h2" stroke="#8a6a3b"/>
  <path class="eyes" d="M119 57h.1M136 56h.1" stroke-width={if mood == :thrilled { 8 } else { 6 }}/>
  <path d={brow(mood)} fill="none" stroke-width="3"/>
  <path class="mouth" d={mouth(mood)} fill="#7d2618" stroke-width="1.5"/>
}
