import ../rules/alerts { Flag }

pub view Flags(flags: [Flag]) {
  for flag in flags {
    <span class="badge" class.danger={flag.is_grave} class.warning={not flag.is_grave}>
      {flag.label}
    </span>
  }
}
