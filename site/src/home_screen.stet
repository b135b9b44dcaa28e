// The first screen.
import icons { Icon }
import ../../src/home { SetUpSteps }
import ./branch_screen { BranchView }
import ./layout { Shell }
import ./queue_view { QueueView }

view HomeScreen() at "/" in Shell {
  live shown = await Server.home.show()

  match @shown {
    :setting_up(done) => <FirstSteps done={done}/>
    :review(queue) => <QueueView queue={queue}/>
    :branch(branch) => <BranchView branch={branch}/>
    :no_branch => {
      <h1>"Welcome"</h1>
      <p class="empty">
        "Head office hasn't given you a branch yet. Its returns will appear here when they do."
      </p>
    }
  }
}

view FirstSteps(done: SetUpSteps) {
  <hgroup>
    <h1>"Three steps to your first return"</h1>
    <p>"Managers explain an odd figure once. After that, you only hear about what's new."</p>
  </hgroup>
  <ol class="list card to-do steps">
    <Step is_done={done.has_lines} link="/set-up/lines" title="Choose the return's lines">
      "Wages or refunds, for instance, each with its normal range."
    </Step>
    <Step is_done={done.has_branches} link="/set-up/branches" title="Add your branches">
      "Each one files a return every month."
    </Step>
    <Step is_done={done.has_managers} link="/set-up/people" title="Invite their managers">
      "You can review explanations yourself, or invite reviewers too."
    </Step>
  </ol>
}

view Step(is_done: Bool, link: Href, title: Str, children: view()) {
  <li>
    <span class="emblem" aria-hidden="true"></span>
    <div><a href={link}>{title}</a><small>children()</small></div>
    if is_done {
      <span class="badge success"><Icon name={icons.check}/>"Done"</span>
    }
  </li>
}
