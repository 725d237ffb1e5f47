import ../chart/ink { Ink }

pub view Inks(inks: [Ink]) {
  for index, ink in inks key index {
    <path
      class={ink.role}
      d={ink.path}
      fill={ink.fill}
      stroke={ink.stroke}
      stroke-width={ink.width}
      stroke-dasharray={ink.dashes}
      vector-effect="non-scaling-stroke"
    />
  }
}
