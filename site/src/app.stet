// The page. The rules are in rules/, the shaders in draw/, and the page's parts in page/.
must only panic explicitly

import widgets/toasts
import widgets/tooltips
import ./page/chart { Chart }
import ./page/controls { Controls }
import ./page/help { Help }
import ./page/readout { Readout }
import ./page/slice { Slice }
import ./page/timeline { Timeline }

view Page() {
  <main class="dark" on.keydown={help.press(event)}>
    <header>
      <h1>"The Land Springs Back"</h1>
      <p>
        "Ice comes out of the sea and presses the land down. Melt it, and the land takes thousands of years to rise again."
      </p>
    </header>
    <Chart/>
    <Slice/>
    <Timeline/>
    <aside>
      <Readout/>
      <Controls/>
      <Help/>
    </aside>
    <toasts.ToastList/>
    <tooltips.Tooltips/>
  </main>
}
