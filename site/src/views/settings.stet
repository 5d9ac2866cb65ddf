// The choices that a pattern grows from.
import icons { Icon }
import ../rules/growth { Recipe, can_grow }
import ../rules/keyboard { lowest_bounce, max_beats }
import ../rules/mood { Mood }
import ../rules/pattern { max_balls, max_length, min_length }
import ../rules/piece { Tempo }
import ../state/studio

pub view Settings() {
  <section class="settings" aria-label="Settings">
    <Choices title="Balls">
      for balls in 1..=max_balls {
        <RecipeButton
          recipe={studio.recipe.with_balls(balls)}
          number={balls}
          is_chosen={balls == studio.recipe.balls}
          label={balls.with_noun("ball", "balls")}
        />
      }
    </Choices>
    <Choices title="Highest throw">
      for highest in lowest_bounce..=max_beats {
        <RecipeButton
          recipe={Recipe { ..studio.recipe, highest }}
          number={highest}
          is_chosen={highest == studio.recipe.highest}
          label="Throws up to {highest}"
        />
      }
    </Choices>
    <Choices title="Beats in loop">
      for length in min_length..=max_length by 2 {
        <RecipeButton
          recipe={Recipe { ..studio.recipe, length }}
          number={length}
          is_chosen={length == studio.recipe.length}
          label="{length} beats"
        />
      }
    </Choices>
    <Moods/>
    <Choices title="Tempo">
      for tempo in Tempo.all {
        <button aria-pressed={tempo == studio.piece.tempo} on.click={studio.set_tempo(tempo)}>
          {tempo.label}
        </button>
      }
    </Choices>
    <button
      class="regrow"
      disabled={studio.pattern.throws.all(throw => throw.is_locked)}
      on.click={studio.regrow()}
    >
      <Icon name={icons.sprout}/>"Regrow"
    </button>
    if studio.has_locks {
      <p class="muted hint">
        "Locked throws stay put, so choices that can’t fit around them are dimmed. "
        <button class="link" on.click={studio.unlock_all()}>"Unlock all"</button>
      </p>
    }
  </section>
}

view Choices(title: Str, children: view()) {
  <div class="setting" role="group" aria-label={title}>
    <span>{title}</span>
    <div class="choices">children()</div>
  </div>
}

view RecipeButton(recipe: Recipe, number: Int, is_chosen: Bool, label: Str) {
  <button
    aria-label={label}
    aria-pressed={is_chosen}
    disabled={not is_chosen and not can_grow(studio.pattern, recipe)}
    on.click={if not is_chosen { studio.grow(recipe) }}
  >
    "{number}"
  </button>
}

view Moods() {
  <div class="setting" role="group" aria-label="Mood">
    <span>"Mood" <small class="muted scale">"C {studio.piece.mood.scale}"</small></span>
    <div class="choices moods">
      for mood in Mood.all {
        <button
          class="mood-{mood.name}"
          aria-pressed={mood == studio.piece.mood}
          on.click={studio.set_mood(mood)}
        >
          {mood.label}
        </button>
      }
    </div>
  </div>
}
