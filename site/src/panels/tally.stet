// Where the salt has gone, as a sum with a block for each measure.
import ../rules/trip { Tally }

pub view SaltTally(salt: Tally, title: Str) {
  <section class="tally">
    <h3>{title}</h3>
    <p>
      <Term name="loaded" count={salt.loaded}/>
      <span class="operator">"="</span>
      <Term name="carried" count={salt.carried}/>
      <span class="operator">"+"</span>
      <Term name="sold" count={salt.sold}/>
      <span class="operator">"+"</span>
      <Term name="dissolved" count={salt.dissolved}/>
    </p>
  </section>
}

view Term(name: Literal, count: Int) {
  <span class="term {name}">
    <b>"{count}"</b>
    <small>{name}</small>
    <span class="blocks">
      for _ in 0..count { <i></i> }
    </span>
  </span>
}
