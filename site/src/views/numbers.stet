// The inputs that a form's numbers are typed in.
import editing { Draft }
import ../rules/details { Quantity }
import ../rules/mistake { Mistake }
import ../rules/money { Amount, Percent }

// While its text can't be read, its pattern is one that nothing matches, so the browser marks it
// and stops the form. In place of the browser's message, it then takes the focus and sends true to
// `on.refusal`, for the form to give its advice. It sends false whenever it's edited.
view NumberInput(id: HtmlName, is_unreadable: Bool, on.refusal: Bool, ...input) {
  <input
    id={id}
    pattern={if is_unreadable { "(?!)" } else { none }}
    on.invalid.prevent={
      on.refusal(true)
      Window.focus(id)
    }
    on.input={on.refusal(false)}
    ...
  />
}

// A view can't take a draft of any type, so each kind of number has one that ties its own.

pub view QuantityInput(
  id: HtmlName,
  edit draft: Draft<Quantity?>,
  on.refusal: Bool,
  ...NumberInput,
) {
  <NumberInput
    id={id}
    inputmode="numeric"
    value={edit @draft}
    is_unreadable={@draft.is_on() and @draft.value() is none}
    on.refusal={on.refusal(value)}
    ...
  />
}

pub view AmountInput(id: HtmlName, edit draft: Draft<Amount?>, on.refusal: Bool, ...NumberInput) {
  <NumberInput
    id={id}
    inputmode="decimal"
    value={edit @draft}
    is_unreadable={@draft.is_on() and @draft.value() is none}
    on.refusal={on.refusal(value)}
    ...
  />
}

pub view PercentInput(id: HtmlName, edit draft: Draft<Percent?>, on.refusal: Bool, ...NumberInput) {
  <NumberInput
    id={id}
    inputmode="decimal"
    value={edit @draft}
    is_unreadable={@draft.is_on() and @draft.value() is none}
    on.refusal={on.refusal(value)}
    ...
  />
}

pub view Advice(text: Str) { <small class="danger" role="alert">{text}</small> }

// A form's draft has no value while any of its fields can't be read. The inputs above stop the form
// before it asks for that value, so this only refuses for a field that isn't one of them.
pub fn all_read<T>(take typed: T?) -> T {
  typed else fail Mistake("Something in this form can't be read.")
}

expect all_read(Quantity.of(-1)) fails Mistake { .. }
