import ../maps/scenery { Layer }

pub view Relief(layers: [Layer]) {
  for index, layer in layers key index {
    <path d={layer.path} fill={layer.color} transform="translate({layer.shift} {layer.shift})"/>
  }
}
