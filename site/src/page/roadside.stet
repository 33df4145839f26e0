// The card that lies over the canvas while the car is stopped. roadside.css says where.
import ../art/paper { panel_width }
import ../screen/framing { least_size, roll_and_car_width }

pub type Stop = pumps | nans

pub view Roadside(at: Stop, children: view(), ...section) {
  <section
    class="card stack roadside at-{at.name}"
    style.--least-width={F64(least_size.x)}
    style.--least-height={F64(least_size.y)}
    style.--roll-and-car={F64(roll_and_car_width)}
    style.--panel={F64(panel_width)}
    ...
  >
    children()
  </section>
}
