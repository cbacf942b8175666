import ../rules/detours { Detour }
import ./ring { Ring }
import ./words { circle_in_words, listed, short_day }

pub view BrokenCircles(found: List<Detour>) {
  if not found.is_empty() {
    <section class="detours">
      <h2>
        if found.size == 1 { "The circle that this breaks" } else { "The circles that this breaks" }
      </h2>
      for i, detour in found key i {
        <article class="sheet">
          <Ring papers={detour.circle} is_broken={true}>"broken"</Ring>
          <div class="stack">
            <p class="circle">{circle_in_words(detour.circle)}</p>
            <p class="way-out">{way_out(detour)}</p>
          </div>
        </article>
      }
    </section>
  }
}

fn way_out(detour: Detour) -> Text {
  way = detour.errand.way
  instead = detour.instead.map(paper => if paper == way.gives {
    "the one you hold"
  } else {
    paper.with_article()
  })

  "{way.task} on {short_day(detour.errand.day)}. That takes {listed(instead, "and")} in place of {detour.circle[1].with_article()}."
}
