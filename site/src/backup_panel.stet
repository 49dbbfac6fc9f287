// What a backup batch is worth, and how to run one.
import ./advice { Backup, Plan }
import ./inputs { BackupFields }
import ./menu { Plans }
import ./prospect { Prospect }
import ./recommendation { Recommendation, Scope }
import ./rush { Terms }
import ./service { Outlook }
import ./state
import ./words { money, tenths }

// The panel in a dish's own tab.
pub view BackupPanel(
  prospect: Prospect,
  recommendation: Recommendation,
  picked: Plan,
  terms: Terms,
) {
  live before = recommendation.best.outlook
  live other = recommendation.alternative(picked, prospect, terms)

  <section id="backup" class="panel" aria-label="Backup batch">
    <Worth scope={recommendation.scope} worth={recommendation.offer?.worth} terms={terms}/>
    if recommendation.offer?.plan is some(plan) {
      <Steps first={plan.trays} backup={plan.backup} terms={terms}/>
      if plan.outlook != @before { <Changes before={@before} after={plan.outlook}/> }
    }
    if @other is some(plan) { <p class="alternative">{alternative(plan, picked)}</p> }
    <BackupFields terms={terms}/>
  </section>
}

// The sheet's panel, which has every dish's part in the menu's backup plan.
pub view MenuBackups(plans: Plans, terms: Terms) {
  <section id="backup" class="panel" aria-label="Backup batches">
    <Worth scope={:menu} worth={plans.backed.map(_ => plans.backups_worth())} terms={terms}/>
    if plans.backed is some(backed) {
      for part in backed.parts {
        <article>
          <h3>
            {state.name(part.id)}
            if part.outlook is some(day) {
              " " <span class="muted">"earns {money(day.profit)}"</span>
            }
          </h3>
          <Steps first={part.trays} backup={part.backup} terms={terms}/>
        </article>
      }
    }
    <BackupFields terms={terms}/>
  </section>
}

// `worth` is none if no backup would pay.
view Worth(scope: Scope, worth: Int?, terms: Terms) {
  <hgroup>
    if worth is some(cents) {
      <h2>{worth_heading(scope, cents)}</h2>
      <p>{small_print(scope)}</p>
    } else {
      <h2>"A backup batch wouldn’t pay"</h2>
      <p>{why_none(scope, terms)}</p>
    }
  </hgroup>
}

fn worth_heading(scope: Scope, cents: Int) -> Text {
  match scope {
    :dish if cents > 0 => "A backup batch is worth {money(cents)} a day"
    :dish => "A backup batch earns the same, with less waste"
    :menu if cents > 0 => "Backups are worth {money(cents)} a day to the whole menu"
    :menu => "Backups earn the whole menu the same, with less waste"
  }
}

table small_print(scope: Scope) -> Str {
  :dish => "That’s on average, after paying for it. Here’s how to run it."
  :menu => "That’s on average, after paying for them, if every dish keeps to its steps in this plan."
}

fn why_none(scope: Scope, terms: Terms) -> Text {
  if terms.is_too_late() { return "It wouldn’t be ready before service ends." }
  match scope {
    :dish => "No way of cooking one beats the recommended single batch."
    :menu => "No way of cooking one beats the menu’s single batches."
  }
}

view Steps(first: Int, backup: Backup?, terms: Terms) {
  if backup is some(kept) {
    <BackupSteps first={first} backup={kept} terms={terms}/>
  } else {
    <p class="no-backup">
      <small>"Before service"</small>
      <strong>
        if first == 0 { "Don’t cook it" } else { "Start with {words.trays(first)}" }
      </strong>
      <span>"It has no backup in this plan."</span>
    </p>
  }
}

view BackupSteps(first: Int, backup: Backup, terms: Terms) {
  <ol>
    <li>
      <small>"Before service"</small>
      <strong>"Start with {words.trays(first)}"</strong>
      <span>"Keep {backup.rule.trays} more ready to cook."</span>
    </li>
    <li>
      <small>"{words.minutes(terms.count_after)} in"</small>
      if backup.rule.trigger == 0 {
        <strong>"No need to count"</strong>
        <span>"Put {words.trays(backup.rule.trays)} in the oven."</span>
      } else {
        <strong>"Sold {backup.rule.trigger} or more?"</strong>
        <span>"Then put {words.trays(backup.rule.trays)} in the oven."</span>
      }
    </li>
    <li>
      <small>"{words.minutes(terms.ready_after())} in"</small>
      <strong>"Serve the backup"</strong>
      <span>"You’ll cook it on {backup.chance}% of days."</span>
    </li>
  </ol>
}

view Changes(before: Outlook, after: Outlook) {
  <dl>
    <Change label="Average profit" before={money(before.profit)} after={money(after.profit)}/>
    <Change label="Portions sold" before={tenths(before.sold)} after={tenths(after.sold)}/>
    <Change label="Portions left" before={tenths(before.left)} after={tenths(after.left)}/>
    <Change
      label="Chance of selling out"
      before="{before.sellout_chance}%"
      after="{after.sellout_chance}%"
    />
  </dl>
}

view Change(label: Str, before: Str, after: Str) {
  <div>
    <dt>{label}</dt><dd class="after">{after}</dd><dd class="before">"{before} with one batch"</dd>
  </div>
}

fn alternative(plan: Plan, without: Plan) -> Text {
  start = "If you start with {words.trays(plan.trays)} instead"
  rule = plan.backup?.rule else return "{start}, a backup adds nothing."
  offer = "{start}, a backup adds {money(plan.gain_over(without))}: cook {rule.trays} more"
  if rule.trigger == 0 { return "{offer}, whatever you’ve sold." }
  "{offer} if you’ve sold {rule.trigger} by the count."
}
