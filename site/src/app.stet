import ./art/picture { Picture }
import ./rules/luck { Luck }
import ./rules/street { Street }

view Page() {
  <main>
    <h1>"The Street of Balconies"</h1>
    <Picture street={Street.invent(Luck { seed: 8 }, 5)}/>
  </main>
}
