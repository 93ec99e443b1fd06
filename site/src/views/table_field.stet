// A field for a table that's pasted, dropped or opened from a file.
import icons { Icon }
import uploads
import extra/code_view { CodeField, Mark }
import widgets/toasts
import ../input/sheet { Problem }

// A field takes seconds to lay out a larger table than this, so that waits until it's asked for.
const most_shown_bytes = 200_000

pub view TableField(
  id: HtmlName,
  title: Str,
  edit text: Text,
  mistake: Problem?,
  on.change,
  children: view(),
) {
  var is_editing = false

  action open_file(file: File) {
    restart if running

    if await Files.read_text(file) is some(content) {
      @text = content
      await on.change()
    } else {
      toasts.show(
        "{Files.name(file)} isn't UTF-8 text. Save it as CSV, or paste its cells.",
        kind: :error,
      )
    }
  }

  <uploads.DropZone class="part" on.files={if value.first() is some(file) { open_file(file) }}>
    <div class="heading">
      <h3>{title}</h3>
      <uploads.FileButton
        class="ghost small"
        aria-label="Open a file for {title}"
        multiple={false}
        on.files={if value.first() is some(file) { open_file(file) }}
      >
        <Icon name={icons.folder_open}/>"Open a file"
      </uploads.FileButton>
    </div>
    <small class="muted">children()</small>
    if @text.size > most_shown_bytes and not @is_editing and mistake is none {
      <div class="empty">
        <p>"{@text.lines().size.with_commas()} lines"</p>
        <button type="button" on.click={@is_editing = true}>"Show the text"</button>
      </div>
    } else {
      <CodeField
        id={id}
        aria-label={title}
        indent="\t"
        value={edit @text}
        marks={if mistake is some(wrong) { [mark_line(@text, wrong.line)] } else { [] }}
        on.input={
          @is_editing = true
          on.change()
        }
      />
    }
    if mistake is some(wrong) {
      <p class="alert danger" role="alert">"Line {wrong.line}: {wrong.message}"</p>
    }
  </uploads.DropZone>
}

fn mark_line(text: Str, line: Size) -> Mark {
  Mark { line, start: 0, end: text.lines().get(line - 1)?.size else 0 }
}
