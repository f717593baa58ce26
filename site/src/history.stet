// Every wording that a decision has had, newest first.
import extra/diff_view
import extra/prose_diff { Paragraph }
import ../../src/decisions { ShownWording }
import ../../src/records { Statement }
import ./entry_views { Credit, Tag, address }

pub view History(wordings: List<ShownWording>) {
  <section>
    <h2>"Every wording"</h2>
    for i in reverse 0..wordings.size {
      wording = wordings.get(i) else continue
      <Version number={i + 1} wording={wording} previous={wordings.get(i - 1)?.statement}/>
    }
  </section>
}

view Version(number: Int, wording: ShownWording, previous: read Statement?) {
  live statement = wording.statement

  <article class="card version">
    <p class="row">
      <span class="badge">"Version {number}"</span>
      <Credit by={wording.by} did={if previous is none { "wrote it" } else { "restated it" }}/>
    </p>
    if previous is not none { <p class="remark written">{wording.note}</p> }
    <h3 class="title">{@statement.title}</h3>
    if not @statement.reasoning.is_blank() {
      <p class="reasoning written">{@statement.reasoning}</p>
    }
    <p class="row muted">
      "Grounds"
      for ground in @statement.grounds key ground {
        <a href={address(ground)}><Tag ref={ground}/></a>
      }
    </p>
    if previous is some(earlier) {
      <details>
        <summary>"Compare with version {number - 1}"</summary>
        <diff_view.Prose before={paragraphs(earlier)} after={paragraphs(@statement)}/>
      </details>
    }
  </article>
}

fn paragraphs(statement: Statement) -> List<Paragraph> {
  grounds = statement.grounds.map(ground => ground.label()).join(", ")
  prose_diff.from_text("{statement.title}\n{statement.reasoning}\nRests on {grounds}")
}
