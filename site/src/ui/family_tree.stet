// The family tree, which shows what changed at each step down from the ancestor.
import ../rules/family { Branch, family_tree }
import ../rules/wording
import ../state
import ./drawing { Portrait }
import ./figure { ProperName }

pub view FamilyTree() {
  <section class="chapter family" aria-labelledby="family-title">
    <h2 id="family-title">"How they came to be"</h2>
    <p class="intro">"One bird blew in on a storm. Each step from it lists what changed."</p>
    <ul class="tree">
      <Lineage branch={family_tree(state.place.run.ancestor, state.birds)}/>
    </ul>
  </section>
}

view Lineage(branch: Branch) {
  <li>
    <div class="relative" class.living={branch.children.is_empty()}>
      <div class="picture"><Portrait look={branch.look}/></div>
      <div>
        <b>
          if branch.number is some(number) { "{number} " }
          <ProperName name={branch.title}/>
        </b>
        <p class="gains">{wording.labels(branch.gains)}</p>
      </div>
    </div>
    if not branch.children.is_empty() {
      <ul>
        for child in branch.children { <Lineage branch={child}/> }
      </ul>
    }
  </li>
}
