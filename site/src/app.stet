import ./art/picture { Picture }
import ./rules/luck { Luck }
import ./rules/scene { Scene }
import ./rules/street { Street }

view Page() {
  <main>
    <h1>"The Street of Balconies"</h1>
    <Picture scene={Scene(Street.invent(Luck { seed: 3 }, 5))} width="100%" height="900"/>
  </main>
}
