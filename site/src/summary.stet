// The cast's whole cost, and how much of it buys nothing but waiting.
import ./chart { Chart }
import ./search_panel { SearchPanel }
import ./words

pub view Summary(chart: Chart) {
  currency = chart.plan.currency

  <section class="panel summary" aria-label="Cost">
    <div class="figures">
      <dl>
        <div>
          <dt class="eyebrow">"Cast cost"</dt>
          <dd id="total" class="amount">{words.money(chart.total(), currency)}</dd>
        </div>
        <div>
          <dt class="eyebrow">"Paid to work"</dt>
          <dd id="work-pay" class="amount">{words.money(chart.work_pay(), currency)}</dd>
          <dd id="work-days" class="muted">{words.days(chart.work_days())}</dd>
        </div>
        <div>
          <dt class="eyebrow">"Paid to wait"</dt>
          <dd id="hold-pay" class="amount waiting">{words.money(chart.hold_pay(), currency)}</dd>
          <dd id="hold-days" class="muted">
            "{words.days(chart.hold_days())} held, {chart.released_days()} released"
          </dd>
        </div>
      </dl>
      <div class="split-bar" aria-hidden="true">
        <span class="work" style.flex-grow={chart.work_pay().units}></span>
        <span class="hold" style.flex-grow={chart.hold_pay().units}></span>
      </div>
    </div>
    <SearchPanel has_holds={chart.hold_pay() > 0}/>
  </section>
}
