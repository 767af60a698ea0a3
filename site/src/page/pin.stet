// Something that's pinned over a point of the dish.
import shading { Vec2 }

pub view Pin(at: Vec2, children: view(), ...span) {
  <span class="pin" style.--x="{at.x}" style.--y="{at.y}" ...>children()</span>
}
