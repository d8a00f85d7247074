// The full names behind a diagram. Its windows show those only to a pointer that rests on them.
import locale
import ../../src/building { Home }

pub view NameList(homes: List<Home>) {
  live lived_in = homes.filter(home => not home.residents.is_empty())

  if not @lived_in.is_empty() {
    <details class="names">
      <summary>"List their names"</summary>
      <ul>
        for home in @lived_in {
          <li><b>{home.name}</b> " {locale.list(home.residents.map(it => it.name))}"</li>
        }
      </ul>
    </details>
  }
}
