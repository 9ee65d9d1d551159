import shading { Vec2 }

// Something that's placed at a pixel of the fair. Its own class says which part of it lies there.
pub view Pinned(pixel: Vec2, children: view(), ...div) {
  <div style.left="{F64(pixel.x)}px" style.top="{F64(pixel.y)}px" ...>children()</div>
}
