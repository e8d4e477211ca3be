import ./pictures/earphones { Earphones }
import ./tangles/tangler { tangle }

view Page() {
  live twins = tangle(10, :coil, 1) else panic("no tangle was found")

  <main>
    <h1>"Knot or No Knot"</h1>
    <div class="mat"><Earphones cord={@twins.free} label="A tangled cord"/></div>
  </main>
}
