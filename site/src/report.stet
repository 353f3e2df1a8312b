// What the page has measured about the motion.
import ./jolt_list { JoltList }

pub view Report() {
  <section class="report card" aria-label="Measures">
    <JoltList/>
  </section>
}
