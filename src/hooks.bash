# The live shell reads this in place of ~/.bashrc. It makes the marks that reports.stet decodes.
# Ahead of it, bash.stet sets __guide_token and three lists of variables: __guide_names has the
# captured ones, __guide_fixed the read-only ones, and __guide_secrets the secrets among those.
#
# Even the locals have a prefix, since they would otherwise hide a runbook's variables. And all of
# this has to go on working after `set -eu`.

exec 3<&-
unset FUNCNEST TMOUT
# This may be exported, and if it were lowered, a nested shell would trim its own history file.
[[ ${HISTSIZE-0} =~ ^(-[1-9][0-9]*|[1-9][0-9]{3,})?$ ]] || HISTSIZE=1000
set +H  # A `!` in a command means what it would in a script.
set +o keyword +o onecmd  # SHELLOPTS may have set these, and the hooks work with neither.
declare -A __guide_reported=()
__guide_last_entry=

__guide_report() {
  local __field __mark=
  local LC_ALL=C 2>/dev/null || :  # It's only for speed, and an input may have this name.
  for __field; do
    __field=${__field//'%'/%25}
    __field=${__field//';'/%3B}
    __field=${__field//$'\a'/%07}
    __field=${__field//$'\n'/%0A}
    __mark+=";${__field//$'\e'/%1B}"
  done
  printf '\e]7770;%s%s\a' "$__guide_token" "$__mark" >/dev/tty
}

# Reports a line, and holds it until the guide has saved that and sent SIGURG. It's in a subshell.
__guide_before_line() {
  local __entry __numbered='^ *[0-9]+[ *] (.*)$' __round
  trap 'exit 0' URG

  # The history has the line as it was after editing, and never what was typed into a program.
  __entry=$(HISTTIMEFORMAT= history 1)
  if [[ $__entry != "$__guide_last_entry" && $__entry =~ $__numbered ]]; then
    __guide_report started "${BASH_REMATCH[1]}"
  else
    __guide_report started ''
  fi

  # Nothing writes to this pipe, so each read only waits. It gives up after ten seconds, in case the
  # mark was lost among a background job's output.
  for ((__round = 0; __round < 2000; __round++)); do read -t 0.005 || :; done </dev/fd/1
}

__guide_before_prompt() {
  local __status=$? __name __typeahead=0
  for __name in "${__guide_names[@]}"; do
    if [[ ${!__name-} != "${__guide_reported[$__name]-}" ]]; then
      __guide_report value "$__name" "${!__name-}"
      __guide_reported[$__name]=${!__name-}
    fi
  done
  for __name in "${__guide_fixed[@]}"; do
    export "$__name"  # Being read-only doesn't stop `export -n`, or `declare -a`.
    if [[ ${!__name@a} == *[aA]* ]]; then __guide_report unexportable "$__name"; fi
  done
  __guide_last_entry=$(HISTTIMEFORMAT= history 1)
  __guide_install
  if read -t 0; then __typeahead=1; fi
  __guide_report finished "$__status" "$__typeahead" "$PWD" "${OLDPWD-}" "${DIRSTACK[@]:1}"
}

# This runs before each prompt, in case the person has sourced a file that changed these.
__guide_install() {
  local __mark='\e]7770;'$__guide_token __keymap
  [[ ${PS0-} == *__guide_before_line* ]] || PS0+='$({ __guide_before_line; } 2>/dev/null)'
  [[ ${PS1-} == *"$__mark"* ]] || PS1+="\[$__mark;prompt\a\]"
  [[ ${PS2-} == *"$__mark"* ]] || PS2+="\[$__mark;incomplete\a\]"
  export -n PS0 PS1 PS2 PROMPT_COMMAND  # A nested shell mustn't pass for this one.
  unset HISTCONTROL HISTIGNORE
  declare -g HISTFILE= || :  # Bash would write over that file when it exits.
  for __keymap in emacs vi-insert vi-command; do
    bind -m "$__keymap" -x '"\C-g": __guide_hand_back'
    bind -m "$__keymap" '"\e[7770~": kill-whole-line'
    bind -m "$__keymap" '"\e[200~": bracketed-paste-begin'
    bind -m "$__keymap" -u edit-and-execute-command  # It runs a line without PS0, so unreported.
  done
  bind -m vi-command -r v  # This does the same.
}

__guide_hand_back() {
  READLINE_LINE= READLINE_POINT=0
  __guide_report handed_back
}

# Checks and captures run in a subshell, so they see the shell's state and can't change it. This
# sets the caller's __status, and its __value if that's asked for. It mustn't be called by an `if`
# or before `||`, where bash would ignore the command's own `set -e`.
__guide_ask() {
  local - __flags=${-//[^eE]}
  set +eE  # A "no" mustn't end the shell, or set off its ERR trap.
  __guide_ask_in_subshell "$@"
}

__guide_ask_in_subshell() {
  if [[ $1 == value ]]; then
    __value=$([[ -z $__flags ]] || set "-$__flags"; eval -- "$2" </dev/null)
  else
    ([[ -z $__flags ]] || set "-$__flags"; eval -- "$2") </dev/null
  fi
  __status=$?
}

guide_check() {
  local __status
  __guide_ask status "$1"
  __guide_report answer "$__status"
}

guide_capture() {
  local - __status __value __secret
  ((${#__guide_secrets[@]} == 0)) || set +x  # A trace would show them below.
  __guide_ask value "$2"
  for __secret in "${__guide_secrets[@]}"; do
    if [[ $__value == *"${!__secret}"* ]]; then
      __guide_report withheld "$1" "$__secret"
      __status=1
    fi
  done
  if [[ $__status == 0 && -n $__value ]] && printf -v "$1" %s "$__value"; then
    printf '%s=%s\n' "$1" "$__value"
    __guide_report answer 0
  else
    __guide_report answer 1
  fi
}

# A runbook's `cd -` mustn't go back to where the guide only went for a check.
guide_cd() {
  local OLDPWD
  builtin cd -- "$1"
}

# Sets where `cd -` goes, and then where each `popd` does.
guide_way_back() {
  local __at
  OLDPWD=$1
  builtin dirs -c
  for ((__at = $#; __at > 1; __at--)); do builtin pushd -n -- "${!__at}" >/dev/null || return; done
}

guide() {
  # A background job could otherwise speak for the person long after it was started.
  if ((BASHPID != $$)); then
    echo 'guide: type this by itself at the prompt' >&2
    return 1
  fi
  __guide_report request "$@"
}

PS0=
PS1='runbook:\W\$ '
PS2='> '
readonly PROMPT_COMMAND='{ __guide_before_prompt; } 2>/dev/null'
