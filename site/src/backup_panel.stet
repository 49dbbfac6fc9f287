// What a backup batch is worth, and how to run one.
import ./advice { Advice, Backup, Plan }
import ./backup { with_backup }
import ./inputs { BackupFields }
import ./kitchen { Dish }
import ./menu { Limits, Part, Plans }
import ./rush { Terms }
import ./service { Outlook }
import ./spread { Spread }
import ./state
import ./words { money, tenths }

// `single` has the plans without a backup, and `backed` has the same plans with one.
pub view BackupPanel(single: Advice, backed: Advice, picked: Plan, terms: Terms) {
  live worth = backed.best.gain_over(single.best)

  <section id="backup" class="panel" aria-label="Backup batch">
    if backed.best.backup is some(backup) {
      <hgroup>
        <h2>
          if @worth > 0 {
            "A backup batch is worth {money(@worth)} a day"
          } else {
            "A backup batch earns the same, with less waste"
          }
        </h2>
        <p>"That’s on average, after paying for it. Here’s how to run it."</p>
      </hgroup>
      <Steps first={backed.best.trays} backup={backup} terms={terms}/>
      <Changes before={single.best.outlook} after={backed.best.outlook}/>
    } else {
      <NoBackup terms={terms} rival="the recommended single batch"/>
    }
    if picked.trays > 0
        and picked.trays != backed.best.trays
        and backed.plans.get(picked.trays) is some(plan) {
      <p class="alternative">{alternative(plan, picked)}</p>
    }
    <BackupFields terms={terms}/>
  </section>
}

// The same for a dish on the menu, which has its part in the menu's backup plan.
pub view SharedBackupPanel(
  dish: Dish,
  spread: Spread,
  plans: Plans,
  limits: Limits,
  picked: Plan,
  terms: Terms,
) {
  live plan = plans.backed else plans.split

  // Another start has to fit beside the other dishes in both plans, and so does its backup.
  live is_open = limits.allow(picked.trays) and picked.trays <= @plan.room_for(dish.id)
  live other = with_backup(picked, spread, dish.recipe, terms, @plan.backup_room_for(dish.id))

  <section id="backup" class="panel" aria-label="Backup batch">
    <MenuWorth plans={plans} terms={terms}/>
    if plans.backed?.part(dish.id) is some(part) {
      <PartSteps part={part} terms={terms}/>
      if part.outlook is some(after)
          and plans.split.part(dish.id)?.outlook is some(before)
          and after != before {
        <Changes before={before} after={after}/>
      }
    }
    if picked.trays > 0 and picked.trays != @plan.part(dish.id)?.trays and @is_open {
      <p class="alternative">{alternative(@other, picked)}</p>
    }
    <BackupFields terms={terms}/>
  </section>
}

// The sheet's panel, which has every dish's part in the menu's backup plan.
pub view MenuBackups(plans: Plans, terms: Terms) {
  <section id="backup" class="panel" aria-label="Backup batches">
    <MenuWorth plans={plans} terms={terms}/>
    if plans.backed is some(backed) {
      for part in backed.parts {
        <article>
          <h3>
            {state.name(part.id)}
            if part.outlook is some(day) {
              " " <span class="muted">"earns {money(day.profit)}"</span>
            }
          </h3>
          <PartSteps part={part} terms={terms}/>
        </article>
      }
    }
    <BackupFields terms={terms}/>
  </section>
}

view MenuWorth(plans: Plans, terms: Terms) {
  live worth = plans.backups_worth()

  if plans.backed is none {
    <NoBackup terms={terms} rival="the menu’s single batches"/>
  } else {
    <hgroup>
      <h2>
        if @worth > 0 {
          "Backups are worth {money(@worth)} a day to the whole menu"
        } else {
          "Backups earn the whole menu the same, with less waste"
        }
      </h2>
      <p>
        "That’s on average, after paying for them, if every dish keeps to its steps in this plan."
      </p>
    </hgroup>
  }
}

view NoBackup(terms: Terms, rival: Str) {
  <hgroup>
    <h2>"A backup batch wouldn’t pay"</h2>
    <p>
      if terms.is_too_late() {
        "It wouldn’t be ready before service ends."
      } else {
        "No way of cooking one beats {rival}."
      }
    </p>
  </hgroup>
}

view PartSteps(part: Part, terms: Terms) {
  if part.backup is some(backup) {
    <Steps first={part.trays} backup={backup} terms={terms}/>
  } else {
    <p class="no-backup">
      <small>"Before service"</small>
      <strong>
        if part.trays == 0 { "Don’t cook it" } else { "Start with {words.trays(part.trays)}" }
      </strong>
      <span>"It has no backup in this plan."</span>
    </p>
  }
}

view Steps(first: Int, backup: Backup, terms: Terms) {
  <ol>
    <li>
      <small>"Before service"</small>
      <strong>"Start with {words.trays(first)}"</strong>
      <span>"Keep {backup.rule.trays} more ready to cook."</span>
    </li>
    <li>
      <small>"{words.minutes(terms.count_after)} in"</small>
      if backup.rule.trigger == 0 {
        <strong>"No need to count"</strong>
        <span>"Put {words.trays(backup.rule.trays)} in the oven."</span>
      } else {
        <strong>"Sold {backup.rule.trigger} or more?"</strong>
        <span>"Then put {words.trays(backup.rule.trays)} in the oven."</span>
      }
    </li>
    <li>
      <small>"{words.minutes(terms.ready_after())} in"</small>
      <strong>"Serve the backup"</strong>
      <span>"You’ll cook it on {backup.chance}% of days."</span>
    </li>
  </ol>
}

view Changes(before: Outlook, after: Outlook) {
  <dl>
    <Change label="Average profit" before={money(before.profit)} after={money(after.profit)}/>
    <Change label="Portions sold" before={tenths(before.sold)} after={tenths(after.sold)}/>
    <Change label="Portions left" before={tenths(before.left)} after={tenths(after.left)}/>
    <Change
      label="Chance of selling out"
      before="{before.sellout_chance}%"
      after="{after.sellout_chance}%"
    />
  </dl>
}

view Change(label: Str, before: Str, after: Str) {
  <div>
    <dt>{label}</dt><dd class="after">{after}</dd><dd class="before">"{before} with one batch"</dd>
  </div>
}

fn alternative(plan: Plan, without: Plan) -> Text {
  start = "If you start with {words.trays(plan.trays)} instead"
  rule = plan.backup?.rule else return "{start}, a backup adds nothing."
  offer = "{start}, a backup adds {money(plan.gain_over(without))}: cook {rule.trays} more"
  if rule.trigger == 0 { return "{offer}, whatever you’ve sold." }
  "{offer} if you’ve sold {rule.trigger} by the count."
}
