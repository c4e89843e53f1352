{
  "deps/extra/data_table/data_table.Say.table_search: Search": "Buscar",
  "deps/extra/data_table/data_table.Say.table_filter: Filter by {column}": "Filtrar por {column}",
  "deps/extra/data_table/data_table.Say.table_filter_in_use: Filter by {column} ({count, number})": "Filtrar por {column} ({count, number})",
  "deps/extra/data_table/data_table.Say.table_yes: Yes": "Sim",
  "deps/extra/data_table/data_table.Say.table_no: No": "Não",
  "deps/extra/data_table/data_table.Say.table_number: {n, number}": "{n, number}",
  "deps/extra/data_table/data_table.Say.table_reset: Reset": "Limpar",
  "deps/extra/data_table/data_table.Say.table_columns: Columns": "Colunas",
  "deps/extra/data_table/data_table.Say.table_resize: Resize {column}": "Redimensionar {column}",
  "deps/extra/data_table/data_table.Say.table_sort: Sort by": "Ordenar por",
  "deps/extra/data_table/data_table.Say.table_unsorted: Default order": "Ordem padrão",
  "deps/extra/data_table/data_table.Say.table_ascending: {column}, ascending": "{column}, crescente",
  "deps/extra/data_table/data_table.Say.table_descending: {column}, descending": "{column}, decrescente",
  "deps/extra/data_table/data_table.Say.table_sort_rank: {column}, sort {rank, number}": "{column}, critério {rank, number}",
  "deps/extra/data_table/data_table.Say.table_blank: (blank)": "(em branco)",
  "deps/extra/data_table/data_table.Say.table_loading: Loading…": "Carregando…",
  "deps/extra/data_table/data_table.Say.table_no_rows: Nothing here yet": "Ainda não há nada aqui",
  "deps/extra/data_table/data_table.Say.table_no_matches: No results": "Nenhum resultado",
  "deps/extra/data_table/data_table.Say.table_no_matches_hint: Try other words, or fewer filters.": "Tente outras palavras ou menos filtros.",
  "deps/extra/data_table/data_table.Say.table_clear_filters: Clear filters": "Limpar filtros",
  "deps/extra/data_table/data_table.Say.table_select_row: Select {row}": "Selecionar {row}",
  "deps/extra/data_table/data_table.Say.table_select_page: Select all rows shown": "Selecionar as linhas exibidas",
  "deps/extra/data_table/data_table.Say.table_select_all: Select all {total, number}": "Selecionar todas as {total, number}",
  "deps/extra/data_table/data_table.Say.table_selected: {count, number} of {total, number} selected": "{count, number} de {total, number} selecionadas",
  "deps/extra/data_table/data_table.Say.table_clear_selection: Clear selection": "Limpar seleção",
  "deps/extra/data_table/data_table.Say.table_showing: {first, number}–{last, number} of {total, number}": "{first, number}–{last, number} de {total, number}",
  "deps/extra/data_table/data_table.Say.table_page_size: Rows per page": "Linhas por página",
  "deps/extra/data_table/pagination.Say.pagination_pages: Pages": "Páginas",
  "deps/extra/data_table/pagination.Say.pagination_page: Page {page, number}": "Página {page, number}",
  "deps/extra/data_table/pagination.Say.pagination_number: {page, number}": "{page, number}",
  "deps/extra/data_table/pagination.Say.pagination_previous: Previous page": "Página anterior",
  "deps/extra/data_table/pagination.Say.pagination_next: Next page": "Próxima página",
  "deps/extra/sortable/sortable.Say.sortable_handle: Move {row}": "Mover {row}",
  "deps/extra/sortable/sortable.Say.sortable_lifted: Picked up {row}, {at} of {count} in {list}. The arrow keys move it, Space drops it, and Escape cancels.": "Movendo {row}, {at} de {count} em {list}. As setas movem, Espaço solta e Esc cancela.",
  "deps/extra/sortable/sortable.Say.sortable_moved: {row} is {at} of {count} in {list}.": "{row} está na posição {at} de {count} em {list}.",
  "deps/extra/sortable/sortable.Say.sortable_dropped: Dropped {row}, {at} of {count} in {list}.": "{row} ficou na posição {at} de {count} em {list}.",
  "deps/extra/sortable/sortable.Say.sortable_canceled: Canceled. {row} is back at {at} of {count} in {list}.": "Cancelado. {row} voltou à posição {at} de {count} em {list}.",
  "deps/extra/sortable/sortable.Say.sortable_gone: {row} is no longer in {list}.": "{row} não está mais em {list}.",
  "site/src/words.Say.revision: Revision {number}": "Revisão {number}",
  "site/src/words.Say.was_step: was step {number}": "era o passo {number}",
  "site/src/words.Say.changes_between: What changed from revision {from} to {to}": "O que mudou da revisão {from} para a {to}",
  "site/src/words.Say.superseded: Revision {current} has been published. This is revision {shown}, and a sign-off here counts only for that.": "A revisão {current} foi publicada. Esta é a revisão {shown}, e uma assinatura aqui só vale para ela.",
  "site/src/words.Say.open_revision: Open revision {number}": "Abrir a revisão {number}",
  "site/src/words.Say.ticked: {count} of {total} ticked": "{count} de {total} marcados",
  "site/src/words.Say.confirm_revision: Confirm revision {number}": "Confirmar a revisão {number}",
  "site/src/words.Say.witness: I watched {name} work this station by revision {number}.": "Observei {name} operar este posto conforme a revisão {number}.",
  "site/src/words.Say.record: Record {count, plural, one {# demonstration} other {# demonstrations}}": "Registrar {count, plural, one {# demonstração} other {# demonstrações}}",
  "site/src/words.Say.recorded: {count, plural, one {# demonstration is} other {# demonstrations are}} recorded.": "{count, plural, one {# demonstração registrada} other {# demonstrações registradas}}.",
  "site/src/words.Say.signed_off: Revision {number} is signed off.": "Revisão {number} assinada.",
  "site/src/words.Say.cleared_stations: Cleared to run {count} of {total, plural, one {# station} other {# stations}}": "Pode operar {count} de {total, plural, one {# posto} other {# postos}}",
  "site/src/words.Say.changed_since: {count, plural, one {# step has} other {# steps have}} changed since revision {number}": "{count, plural, =0 {Nenhum passo mudou} one {# passo mudou} other {# passos mudaram}} desde a revisão {number}",
  "site/src/words.Say.short_revision: rev. {number}": "rev. {number}",
  "site/src/words.Say.cleared_people: {count} of {total} cleared": "{count} de {total} liberados",
  "site/src/words.Say.nobody_cleared: Nobody is cleared to run {station}.": "Ninguém está liberado para o posto {station}.",
  "site/src/words.Say.assign: Assign {name} to {station}": "Designar {name} para {station}",
  "site/src/words.Say.drafting: Draft of revision {number}": "Rascunho da revisão {number}",
  "site/src/words.Say.reviewing: Review revision {number}": "Conferir a revisão {number}",
  "site/src/words.Say.publish: Publish revision {number}": "Publicar a revisão {number}",
  "site/src/words.Say.published: Revision {number} is published.": "Revisão {number} publicada.",
  "site/src/words.Say.step: Step {number}": "Passo {number}",
  "site/src/words.Say.step_is_critical: Step {number} is critical": "O passo {number} é crítico",
  "site/src/words.Say.remove_step: Remove step {number}": "Remover o passo {number}",
  "site/src/words.Say.use_steps: Use {count, plural, one {# step} other {# steps}}": "Usar {count, plural, =0 {# passos} one {# passo} other {# passos}}",
  "site/src/words.Say.too_many_steps: A procedure can have up to {limit} steps.": "Um procedimento pode ter até {limit} passos.",
  "site/src/words.Say.would_suspend: {count, plural, =0 {Nobody loses their qualification.} one {# person loses their qualification.} other {# people lose their qualification.}}": "{count, plural, =0 {Ninguém perde a qualificação.} one {# pessoa perde a qualificação.} other {# pessoas perdem a qualificação.}}",
  "site/src/words.Say.refers: Step {number} refers to step {named}.": "O passo {number} cita o passo {named}.",
  "site/src/words.Say.named_moved: That named “{step}”, which is now step {number}.": "Isso indicava “{step}”, que agora é o passo {number}.",
  "site/src/words.Say.named_removed: That named “{step}”, which is removed.": "Isso indicava “{step}”, que foi removido.",
  "site/src/words.Say.names_now: It now names “{step}”.": "Agora indica “{step}”.",
  "site/src/words.Say.no_such_step: There is no step {number}.": "Não existe passo {number}.",
  "site/src/words.Say.no_longer_critical: Step {number} is no longer critical.": "O passo {number} deixou de ser crítico.",
  "site/src/words.Say.new_and_ordinary: Step {number} is new and ordinary.": "O passo {number} é novo e não é crítico.",
  "site/src/words.Say.replaced_critical: {count, plural, one {This critical step is} other {These critical steps are}} removed or reworded: {steps}.": "{count, plural, one {Este passo crítico foi removido ou reescrito} other {Estes passos críticos foram removidos ou reescritos}}: {steps}.",
  "site/src/words.Say.unassign: Take {name} off this station": "Tirar {name} deste posto",
  "site/src/words.Say.manage: Manage {email}": "Gerenciar {email}",
  "site/src/words.Say.coming: Revision {number} is coming. It takes effect on {time}.": "A revisão {number} está agendada. Ela entra em vigor em {time}.",
  "site/src/words.Say.coming_briefly: Rev. {number} from {time}": "Rev. {number} a partir de {time}",
  "site/src/words.Say.took_effect: Took effect on {time}": "Entrou em vigor em {time}",
  "site/src/words.Say.today_by: Until then, revision {number} applies. Today:": "Até lá, vale a revisão {number}. Hoje:",
  "site/src/words.Say.ready_people: {count} of {total} ready": "{count} de {total} prontos",
  "site/src/words.Say.nobody_ready: Nobody is ready for revision {number} of {station}, which takes effect on {time}.": "Ninguém está pronto para a revisão {number} do posto {station}, que entra em vigor em {time}.",
  "site/src/words.Say.would_be: Rev. {number}: {standing}": "Rev. {number}: {standing}",
  "site/src/words.Say.move: Move revision {number} to another time": "Mudar o horário da revisão {number}",
  "site/src/words.Say.start_now: Put revision {number} into effect now?": "Pôr a revisão {number} em vigor agora?",
  "site/src/words.Say.withdraw: Withdraw revision {number}?": "Retirar a revisão {number}?",
  "site/src/words.Say.signed_by: {count, plural, =0 {Nobody has signed it off.} one {# person has signed it off.} other {# people have signed it off.}}": "{count, plural, =0 {Ninguém a assinou.} one {# pessoa já a assinou.} other {# pessoas já a assinaram.}}",
  "site/src/words.Say.withdrawn: Revision {number} was withdrawn. It never took effect, and its sign-offs count for nothing.": "A revisão {number} foi retirada. Ela nunca entrou em vigor, e suas assinaturas não valem.",
  "site/src/words.Say.of_withdrawn: {entry} (revision withdrawn)": "{entry} (revisão retirada)",
  "site/src/words.Say.coming_choice: Revision {number} (coming)": "Revisão {number} (agendada)",
  "site/src/words.Say.withdrawn_choice: Revision {number} (withdrawn)": "Revisão {number} (retirada)",
  "site/src/words.Say.set_time: On {at}, {name} set it for {time}.": "Em {at}, {name} agendou para {time}.",
  "site/src/words.Say.put_into_effect: On {at}, {name} put it into effect.": "Em {at}, {name} pôs em vigor.",
  "site/src/words.Say.withdrew: On {at}, {name} withdrew it: “{reason}”": "Em {at}, {name} retirou: “{reason}”",
  "site/src/words.Say.overdue: The time has come for a revision of {station}, but the server can't save that. Work by that revision, go by the standings foretold for it, and tell an admin.": "Chegou a hora de uma revisão do posto {station}, mas o servidor não consegue salvar isso. Siga essa revisão e as situações previstas para ela, e avise um administrador.",
  "document: Em Dia": "Em Dia",
  "text: This isn't valid.": "Isto não é válido.",
  "text: Enter a whole number.": "Digite um número inteiro.",
  "text: Choose one of the options.": "Escolha uma das opções.",
  "text: Part of this form may not have loaded. Continue anyway?": "Parte deste formulário pode não ter carregado. Continuar mesmo assim?",
  "text: This form hasn't finished loading. Please try again.": "Este formulário ainda está carregando. Tente de novo.",
  "text: Keep mine": "Manter a minha",
  "text: Use theirs": "Usar a outra",
  "text: This changed while you were editing.": "Isto mudou enquanto você editava.",
  "text: Done": "Pronto",
  "text: The form that you sent before this page loaded was saved.": "O formulário enviado antes de esta página carregar foi salvo.",
  "text: You removed a row.": "Você removeu uma linha.",
  "text: This wasn't sent, because you've continued it in another tab.": "Isto não foi enviado, pois você continuou em outra aba.",
  "text: This device can't store all of your changes, so keep this page open.": "Este aparelho não consegue guardar todas as suas alterações. Mantenha a página aberta.",
  "text: This page changed before you could answer “{text}”": "A página mudou antes de você responder “{text}”",
  "text: Signing out. Please keep this page open while your changes are sent.": "Saindo. Mantenha a página aberta enquanto suas alterações são enviadas.",
  "text: You're signed out on this device. Waiting for the server.": "Você saiu neste aparelho. Aguardando o servidor.",
  "text: There's nothing at this address.": "Não há nada neste endereço.",
  "text: That wasn't saved, because the server can't be reached. Please try again.": "Não foi salvo, pois o servidor está fora de alcance. Tente de novo.",
  "text: Something wasn't saved, because you were being signed in or out. Please try again.": "Algo não foi salvo, pois você estava entrando ou saindo. Tente de novo.",
  "text: {reason} An earlier try may have been saved, so please check.": "{reason} Uma tentativa anterior pode ter sido salva. Confira.",
  "text: Part of it may have been done, so please check.": "Parte pode ter sido feita. Confira.",
  "text: That wasn't saved, because this has changed since you opened it. Please check it and try again.": "Não foi salvo, pois isto mudou desde que você abriu. Confira e tente de novo.",
  "text: A change wasn't kept, because its item has been closed, replaced or removed.": "Uma alteração não foi mantida, pois o item foi fechado, substituído ou removido.",
  "text: Waiting for the server. Please keep this page open.": "Aguardando o servidor. Mantenha a página aberta.",
  "text: This page couldn't be brought up to date. It will keep trying.": "Não foi possível atualizar a página. Ela continuará tentando.",
  "text: It will keep trying.": "Ela continuará tentando.",
  "text: That was saved, but this page couldn't be brought up to date. {reason}": "Foi salvo, mas não foi possível atualizar a página. {reason}",
  "text: A change made by the previous account may or may not have been saved.": "Uma alteração feita pela conta anterior pode ou não ter sido salva.",
  "text: Your last change may not have been saved before you left. Please check.": "Sua última alteração pode não ter sido salva antes de você sair. Confira.",
  "text: Your last change wasn't saved before you left.": "Sua última alteração não foi salva antes de você sair.",
  "text: There have been too many tries. Please wait a while, and try again.": "Houve tentativas demais. Espere um pouco e tente de novo.",
  "text: Your earlier try was saved, so this one wasn't sent. Please check.": "Sua tentativa anterior foi salva, por isso esta não foi enviada. Confira.",
  "text: Your earlier try may have been saved, so this one wasn't sent. Please check, and try again if you still need to.": "Sua tentativa anterior pode ter sido salva, por isso esta não foi enviada. Confira e, se precisar, tente de novo.",
  "text: That didn't get through, and wasn't saved. Please try again.": "O envio falhou, e nada foi salvo. Tente de novo.",
  "text: This page is out of date. Please reload it.": "Esta página está desatualizada. Recarregue-a.",
  "text: That was saved, but this page is out of date. Please reload it.": "Foi salvo, mas esta página está desatualizada. Recarregue-a.",
  "text: That was saved, but the server's reply was lost. Please reload the page.": "Foi salvo, mas a resposta do servidor se perdeu. Recarregue a página.",
  "text: The server isn't answering, so your change may not have been saved. This page will keep checking.": "O servidor não responde, e sua alteração pode não ter sido salva. A página continuará verificando.",
  "text: The change that this page was checking on was saved after all.": "A alteração que a página estava verificando foi salva, afinal.",
  "text: This wasn't sent, because what you sent before may have been saved.": "Isto não foi enviado, pois o que você enviou antes pode ter sido salvo.",
  "text: That was the same as your earlier try, so it's been saved only once.": "Era igual à sua tentativa anterior, por isso foi salvo só uma vez.",
  "text: The server refused to sign you out, so you may still be signed in.": "O servidor recusou a saída, e sua sessão pode continuar aberta.",
  "text: The server didn't answer. Please try again.": "O servidor não respondeu. Tente de novo.",
  "text: You're signed in now. Please try again.": "Agora você entrou. Tente de novo.",
  "text: Enter the year in full.": "Digite o ano completo.",
  "text: Dismiss": "Fechar",
  "text: This page has changed, and your text may not have been saved. You had typed: “{text}”": "A página mudou, e seu texto pode não ter sido salvo. Você tinha digitado: “{text}”",
  "text: This page changed as it loaded, so nothing was done. Please try again.": "A página mudou ao carregar, por isso nada foi feito. Tente de novo.",
  "text: Some of what you typed was missed while the form was busy. Please check the form before you send it.": "Parte do que você digitou se perdeu enquanto o formulário estava ocupado. Confira antes de enviar.",
  "text: The form was busy, so it didn't take what you typed: “{text}”": "O formulário estava ocupado e não recebeu o que você digitou: “{text}”",
  "text: The form was busy, so your last press didn't count.": "O formulário estava ocupado, e seu último toque não contou.",
  "text: That could be two numbers. Write {whole} or {decimal}.": "Isso pode ser lido de duas formas. Escreva {whole} ou {decimal}.",
  "text: You typed {typed}, which this field would take for {value}.": "Você digitou {typed}, que este campo entenderia como {value}.",
  "text: This is required.": "Campo obrigatório.",
  "text: A row": "Uma linha",
  "text: {row} was removed while you were editing, and you've changed it.": "Alguém removeu {row} enquanto você fazia alterações ali.",
  "text: {row} changed while you were editing, and you've removed it.": "{row} mudou enquanto você editava, e você removeu essa linha.",
  "text: These were put in another order while you were editing.": "A ordem mudou enquanto você editava.",
  "text: This changed to “{text}” while you were editing.": "Isto mudou para “{text}” enquanto você editava.",
  "text: Some changes haven't been saved. Sign out anyway?": "Há alterações não salvas. Sair mesmo assim?",
  "text: That changed just as you pressed it, so nothing was done. Please check it and press again.": "Isso mudou bem quando você tocou, e nada foi feito. Confira e toque de novo.",
  "text: Please sign in.": "Entre para continuar.",
  "text: The server refused that.": "O servidor recusou o pedido.",
  "text: Something went wrong.": "Algo deu errado.",
  "text: The server can't be reached. Please try again.": "O servidor está fora de alcance. Tente de novo.",
  "text: This may or may not have been saved. Please check.": "Isto pode ou não ter sido salvo. Confira.",
  "text: This page did not load fully.": "A página não carregou por completo.",
  "text: Reload": "Recarregar",
  "text: (what you haven't saved will be lost)": "(o que não foi salvo será perdido)",
  "text: What you had typed here has been put back.": "O que você tinha digitado aqui foi recuperado.",
  "text: Enter a name of up to 100 characters.": "Digite um nome de até 100 caracteres.",
  "text: Enter up to 60 characters.": "Digite até 60 caracteres.",
  "text: Enter a code of up to 12 characters.": "Digite um código de até 12 caracteres.",
  "text: Keep the note to 500 characters.": "Use no máximo 500 caracteres.",
  "text: Your account": "Sua conta",
  "text: Current password": "Senha atual",
  "text: New password": "Nova senha",
  "text: Change password": "Alterar a senha",
  "text: Your password has been changed.": "Sua senha foi alterada.",
  "text: Go to the start": "Ir para o início",
  "text: Nothing to catch up on": "Nada pendente",
  "text: Needs reading": "Exige leitura",
  "text: Needs a demonstration": "Exige demonstração",
  "text: My stations": "Meus postos",
  "text: Training board": "Quadro de treinamento",
  "text: Who may run which station, right now.": "Quem pode operar cada posto, agora.",
  "text: Area": "Área",
  "text: The whole line": "A linha toda",
  "text: Load a sample factory?": "Carregar uma fábrica de exemplo?",
  "text: Its records can't be erased, so use it only to try the app out.": "Os registros dela não podem ser apagados. Use só para experimentar o aplicativo.",
  "text: Load it": "Carregar",
  "text: Nothing is on the board yet": "Ainda não há nada no quadro",
  "text: A station appears here once an engineer publishes its procedure.": "Um posto aparece aqui quando a engenharia publica seu procedimento.",
  "text: Go to the procedures": "Ir para os procedimentos",
  "text: Load a sample factory": "Carregar uma fábrica de exemplo",
  "text: Cleared to run": "Pode operar",
  "text: Cleared, with changes to confirm": "Pode operar, com mudanças a confirmar",
  "text: Needs a first demonstration": "Falta a primeira demonstração",
  "text: Stopped by a critical change": "Parado por uma mudança crítica",
  "text: People to assign": "Pessoas a designar",
  "text: Assign": "Designar",
  "text: Person": "Pessoa",
  "text: Standing": "Situação",
  "text: To catch up on": "Pendências",
  "text: Actions": "Ações",
  "text: Crew": "Equipe",
  "text: Nobody is assigned to this station yet.": "Ninguém foi designado para este posto ainda.",
  "text: Add a step": "Adicionar um passo",
  "text: Paste from a document": "Colar de um documento",
  "text: Note for the operators": "Nota para os operadores",
  "text: Why is it changing?": "Por que está mudando?",
  "text: Save and review": "Salvar e conferir",
  "text: Only engineers see a draft, until it's published.": "Só a engenharia vê um rascunho, até ele ser publicado.",
  "text: From": "De",
  "text: To": "Para",
  "text: Board": "Quadro",
  "text: Demonstrations": "Demonstrações",
  "text: Procedures": "Procedimentos",
  "text: People": "Pessoas",
  "text: Sign out": "Sair",
  "text: Sign in again": "Entre de novo",
  "text: Know what changed before you run the station.": "Saiba o que mudou antes de operar o posto.",
  "text: Show every step": "Mostrar todos os passos",
  "text: The procedure": "O procedimento",
  "text: Read": "Li",
  "text: Watched": "Observei",
  "text: Why it changed": "Por que mudou",
  "text: This person isn't assigned to this station.": "Esta pessoa não está designada para este posto.",
  "text: There has been a critical change. Don't run this station until a trainer has watched a demonstration.": "Houve uma mudança crítica. Não opere este posto até um instrutor observar uma demonstração.",
  "text: Study the procedure. Don't run this station until a trainer has watched a demonstration.": "Estude o procedimento. Não opere este posto até um instrutor observar uma demonstração.",
  "text: Still cleared to run this station, with changes to read and confirm.": "Pode continuar operando este posto, mas há mudanças para ler e confirmar.",
  "text: Cleared to run this station, with nothing to catch up on.": "Pode operar este posto, sem nada pendente.",
  "text: Download the records": "Baixar os registros",
  "text: Invite someone": "Convidar alguém",
  "text: The invitation is on its way.": "O convite está a caminho.",
  "text: Their name": "Nome",
  "text: Their email": "E-mail",
  "text: Their role": "Função",
  "text: An admin can demote or disable any other admin, including you.": "Um administrador pode rebaixar ou desativar qualquer outro, inclusive você.",
  "text: Cancel": "Cancelar",
  "text: Invite": "Convidar",
  "text: Correct their name": "Corrigir o nome",
  "text: Save": "Salvar",
  "text: Engineers write procedures, trainers witness demonstrations, and admins can do both.": "Engenheiros escrevem procedimentos, instrutores observam demonstrações, e administradores podem fazer os dois.",
  "text: Disabled": "Conta desativada",
  "text: No password yet": "Ainda sem senha",
  "text: Send an invitation": "Enviar um convite",
  "text: Withdraw the invitation": "Cancelar o convite",
  "text: Enable": "Ativar",
  "text: Disable": "Desativar",
  "text: Email": "E-mail",
  "text: Role": "Função",
  "text: Print": "Imprimir",
  "text: Continue the draft": "Continuar o rascunho",
  "text: Write a revision": "Escrever uma revisão",
  "text: This station is retired.": "Este posto está desativado.",
  "text: This station's procedure hasn't been published yet.": "O procedimento deste posto ainda não foi publicado.",
  "text: Steps": "Passos",
  "text: History": "Histórico",
  "text: Draft": "Rascunho",
  "text: Retired": "Desativado",
  "text: Each station has one written procedure, and every revision of it is kept.": "Cada posto tem um procedimento escrito, e todas as revisões ficam guardadas.",
  "text: New station": "Novo posto",
  "text: There are no stations yet.": "Ainda não há postos.",
  "text: Not yet": "Ainda não",
  "text: Station": "Posto",
  "text: Code": "Código",
  "text: Revision": "Revisão",
  "text: Published": "Publicação",
  "text: These people can't run a station until a trainer watches. Those who have asked for a trainer come first.": "Estas pessoas só podem operar o posto depois que um instrutor observar. Quem já pediu vem primeiro.",
  "text: Nobody is waiting for a trainer.": "Ninguém está esperando um instrutor.",
  "text: Entry": "Registro",
  "text: Signed by": "Assinado por",
  "text: When": "Quando",
  "text: Remarks": "Observações",
  "text: Forgot your password?": "Esqueceu a senha?",
  "text: Send a link": "Enviar um link",
  "text: If that address has an account, a link is on its way. We send at most one every ten minutes. If your invitation has expired, ask to be invited again.": "Se esse endereço tiver uma conta, o link está a caminho. Enviamos no máximo um a cada dez minutos. Se o seu convite expirou, peça outro.",
  "text: Back": "Voltar",
  "text: Choose a password": "Escolha uma senha",
  "text: Your password has been set.": "Sua senha foi definida.",
  "text: Sign in with it": "Entrar com ela",
  "text: Password": "Senha",
  "text: Set password": "Definir a senha",
  "text: Get a new link": "Pedir outro link",
  "text: Discard this draft?": "Descartar este rascunho?",
  "text: Discard": "Descartar",
  "text: Discard the draft…": "Descartar o rascunho…",
  "text: Edit the draft": "Editar o rascunho",
  "text: There's no draft to review. It may have been published or discarded.": "Não há rascunho para conferir. Ele pode ter sido publicado ou descartado.",
  "text: Once it's published": "Depois de publicar",
  "text: Nobody will be left to run this station, so have a trainer on hand.": "Não sobrará ninguém para operar este posto. Deixe um instrutor de prontidão.",
  "text: Welcome": "Boas-vindas",
  "text: Sign in": "Entrar",
  "text: Your session has ended.": "Sua sessão terminou.",
  "text: Continue as a visitor": "Continuar como visitante",
  "text: Revoke qualification…": "Revogar a qualificação…",
  "text: Revoke this qualification?": "Revogar esta qualificação?",
  "text: They'll need a new demonstration. Their record keeps the earlier sign-offs, and your reason.": "Será preciso uma nova demonstração. O registro mantém as assinaturas anteriores e o seu motivo.",
  "text: Reason": "Motivo",
  "text: Revoke": "Revogar",
  "text: Show a trainer": "Mostre a um instrutor",
  "text: You can't witness your own demonstration. Ask another trainer.": "Você não pode atestar a própria demonstração. Peça a outro instrutor.",
  "text: When you've studied the steps, let the trainers know.": "Depois de estudar os passos, avise os instrutores.",
  "text: Ask for a trainer": "Já posso demonstrar",
  "text: You've asked for a trainer.": "Os instrutores já podem ver o seu pedido.",
  "text: Confirm your reading": "Confirme a leitura",
  "text: Tick each change once you've read and understood it.": "Marque cada mudança depois de ler e entender.",
  "text: Witness a demonstration": "Atestar uma demonstração",
  "text: Also watched": "Também observei",
  "text: Choose all": "Escolher todos",
  "text: Can no longer be recorded": "Não é mais possível registrar",
  "text: Remarks (optional)": "Observações (opcional)",
  "text: Record demonstration": "Registrar a demonstração",
  "text: Edit the station": "Editar o posto",
  "text: Put it back in service": "Reativar o posto",
  "text: Retire the station…": "Desativar o posto…",
  "text: More": "Mais",
  "text: Add station": "Adicionar o posto",
  "text: Station name": "Nome do posto",
  "text: Procedure code": "Código do procedimento",
  "text: Area of the line": "Área da linha",
  "text: Retire this station?": "Desativar este posto?",
  "text: It leaves the board. Its revisions and records are kept, and it can be put back in service.": "Ele sai do quadro. As revisões e os registros ficam guardados, e ele pode ser reativado.",
  "text: Retire": "Desativar",
  "text: Add the first step, or paste the whole procedure.": "Adicione o primeiro passo ou cole o procedimento inteiro.",
  "text: This replaces the draft's steps. Their numbers are dropped, and steps that are recognized keep their critical marks.": "Isto substitui os passos do rascunho. A numeração é retirada, e os passos reconhecidos mantêm a marca de crítico.",
  "text: Check these critical marks before you publish": "Confira estas marcas de crítico antes de publicar",
  "text: Check these references before you publish": "Confira estas referências antes de publicar",
  "text: One step on each line": "Um passo por linha",
  "text: Check each line. What's struck out is dropped.": "Confira cada linha. O que está riscado é retirado.",
  "text: Not a step": "Não é um passo",
  "text: Begins with a number": "Começa com um número",
  "text: Blank row": "Linha em branco",
  "text: The blank row is critical": "A linha em branco é crítica",
  "text: Remove the blank row": "Remover a linha em branco",
  "text: Critical": "Crítico",
  "text: Before:": "Antes:",
  "text: Critical change": "Mudança crítica",
  "text: Critical step": "Passo crítico",
  "text: Do not run": "Não operar",
  "text: Waiting for a trainer": "Aguardando um instrutor",
  "text: See what changed": "Ver o que mudou",
  "text: Study the procedure": "Estudar o procedimento",
  "text: Open the procedure": "Abrir o procedimento",
  "text: Training record": "Registro de treinamento",
  "text: Nothing has been signed off yet.": "Nada foi assinado ainda.",
  "text: No stations yet. They'll appear here once a trainer assigns them.": "Nenhum posto ainda. Eles aparecem aqui quando um instrutor os designa.",
  "text: Operator": "Operador(a)",
  "text: Trainer": "Instrutor(a)",
  "text: Engineer": "Engenheiro(a)",
  "text: Admin": "Administrador(a)",
  "text: Suspended": "Suspenso",
  "text: Not trained": "A treinar",
  "text: To read": "A ler",
  "text: Up to date": "Em dia",
  "text: Reading": "Leitura",
  "text: Demonstration": "Demonstração",
  "text: Revoked": "Revogação",
  "text: Added": "Novo",
  "text: Removed": "Removido",
  "text: Reworded": "Reescrito",
  "text: Moved": "Movido",
  "text: Now critical": "Agora é crítico",
  "text: No longer critical": "Deixou de ser crítico",
  "text: Enter a date and a time.": "Informe a data e a hora.",
  "text: When it takes effect, unless they train first": "Quando entrar em vigor, se não treinarem antes",
  "text: It takes effect": "Entra em vigor",
  "text: Now": "Agora",
  "text: Later, so that the crew can train first": "Mais tarde, para a equipe treinar antes",
  "text: A revision is coming, so this station's draft can't be written or published.": "Há uma revisão agendada, por isso o rascunho deste posto não pode ser escrito nem publicado.",
  "text: Date and time, in your zone": "Data e hora, no seu fuso",
  "text: A station's first revision takes effect at once.": "A primeira revisão de um posto entra em vigor na hora.",
  "text: That time has passed. Choose a later one.": "Esse horário já passou. Escolha um horário futuro.",
  "text: Signed off ahead": "Assinada com antecedência",
  "text: Needed ahead": "Necessárias com antecedência",
  "text: These people need a demonstration for a coming revision. The soonest comes first.": "Estas pessoas precisam de uma demonstração para uma revisão agendada. A mais próxima vem primeiro.",
  "text: Would be": "Ficaria",
  "text: Once it takes effect": "Depois de entrar em vigor",
  "text: Put into effect": "Pôr em vigor",
  "text: Change the time…": "Mudar o horário…",
  "text: Put into effect now…": "Pôr em vigor agora…",
  "text: This revision has already taken effect.": "Esta revisão já entrou em vigor.",
  "text: Its sign-offs will count for nothing, and its steps and note will be the draft again.": "As assinaturas dela deixarão de valer, e seus passos e sua nota voltarão a ser o rascunho.",
  "text: Reason, which everyone can read": "Motivo, que todos poderão ler",
  "text: Withdraw": "Retirar",
  "text: Withdraw…": "Retirar…",
  "text: Say why it's being withdrawn.": "Informe o motivo da retirada.",
  "text: This revision has been withdrawn.": "Esta revisão foi retirada.",
  "text: Withdrawn": "Retirada",
  "text: Asked for a trainer": "Pediu instrutor",
  "text: These couldn't be put back:": "Não foi possível recuperar:",
  "text: It was saved": "Foi salvo",
  "text: It wasn't saved": "Não foi salvo",
  "text: Continue here": "Continuar aqui",
  "text: Discard all of your changes, including the ones that you've just made?": "Descartar todas as suas alterações, inclusive as que acabou de fazer?",
  "text: Keep them": "Manter",
  "text: Discard them all": "Descartar todas",
  "text: Something that you sent earlier may not have been saved.": "Algo que você enviou antes pode não ter sido salvo.",
  "text: Something that you sent earlier wasn't saved.": "Algo que você enviou antes não foi salvo.",
  "text: See it": "Ver",
  "text: You typed this earlier, and it hasn't been saved.": "Você digitou isto antes, e não foi salvo.",
  "text: This page is finding out whether this was saved.": "A página está verificando se isto foi salvo.",
  "text: This may already have been saved. Please check once you have a connection, and then say which.": "Isto pode já ter sido salvo. Confira quando tiver conexão e responda aqui.",
  "text: This wasn't saved. Please send it again.": "Isto não foi salvo. Envie de novo.",
  "text: You typed this in another tab, and it hasn't been saved.": "Você digitou isto em outra aba, e não foi salvo.",
  "text: Another tab is sending this.": "Outra aba está enviando isto.",
  "text: No matches": "Nenhum resultado",
  "text: Editing": "Editando",
  "text: Remove": "Remover",
  "text: Suggestions": "Sugestões",
  "text: OK": "OK",
  "text: Notifications": "Notificações",
  "text: This browser is too old for this page, so parts of it may not work.": "Este navegador é antigo demais, e partes da página podem não funcionar.",
  "text: A blank row is too long. Remove it.": "Uma linha em branco está longa demais. Remova-a.",
  "text: A newer revision has been published. Open that one instead.": "Uma revisão mais nova foi publicada. Abra essa revisão.",
  "text: A password has to be 1 to 4,096 bytes.": "A senha deve ter de 1 a 4.096 bytes.",
  "text: A procedure can have up to {limit} steps.": "Um procedimento pode ter até {limit} passos.",
  "text: A procedure needs at least one step.": "Um procedimento precisa de pelo menos um passo.",
  "text: A service that this site needs isn't available. Please try again.": "Um serviço de que este site precisa está indisponível. Tente de novo.",
  "text: Another station has that code.": "Outro posto já tem esse código.",
  "text: Each person can only be chosen once.": "Cada pessoa só pode ser escolhida uma vez.",
  "text: Each step needs an id of its own.": "Cada passo precisa de um identificador próprio.",
  "text: Nothing was saved, because {names} can no longer be recorded. Untick them and try again.": "Nada foi salvo, pois não é mais possível registrar {names}. Desmarque e tente de novo.",
  "text: Only a trainer can do that.": "Só um instrutor pode fazer isso.",
  "text: Only an admin can do that.": "Só um administrador pode fazer isso.",
  "text: Only an engineer can work on stations and procedures.": "Só a engenharia pode alterar postos e procedimentos.",
  "text: Only the person who is being trained can do that.": "Só a pessoa em treinamento pode fazer isso.",
  "text: Only trainers and engineers can see other people's training.": "Só instrutores e engenheiros veem o treinamento de outras pessoas.",
  "text: Reading isn't enough here. A trainer has to watch a demonstration.": "Aqui não basta ler. Um instrutor precisa observar uma demonstração.",
  "text: Say why it's being revoked.": "Informe o motivo da revogação.",
  "text: Sign in again first.": "Entre de novo primeiro.",
  "text: Step {number} is too long. Split it in two.": "O passo {number} está longo demais. Divida-o em dois.",
  "text: That account has been disabled.": "Essa conta foi desativada.",
  "text: That account needs a code to sign in, and this page can't take one.": "Essa conta exige um código para entrar, e esta página não aceita códigos.",
  "text: That address belongs to {name}. Each person needs their own.": "Esse e-mail é de {name}. Cada pessoa precisa do seu.",
  "text: That code is wrong or has expired.": "Esse código está errado ou expirou.",
  "text: That didn't go through, because this has changed since you saw it. Please check it and try again.": "Não deu certo, pois isto mudou desde que você viu. Confira e tente de novo.",
  "text: That email address already has an account. If it's yours, sign in.": "Esse e-mail já tem uma conta. Se for sua, entre.",
  "text: That isn't a valid email address.": "Esse e-mail não é válido.",
  "text: That isn't a valid name or email address.": "Esse nome ou e-mail não é válido.",
  "text: That isn't your current password.": "Essa não é a sua senha atual.",
  "text: That isn't your password.": "Essa não é a sua senha.",
  "text: That name or email address already has an account.": "Esse nome ou e-mail já tem uma conta.",
  "text: That name or email address already has an account. If it's yours, sign in.": "Esse nome ou e-mail já tem uma conta. Se for sua, entre.",
  "text: That password is too common.": "Essa senha é comum demais.",
  "text: That person no longer works here.": "Essa pessoa não trabalha mais aqui.",
  "text: The password can't be the name that you sign in with.": "A senha não pode ser o nome que você usa para entrar.",
  "text: The password is too long. It can be at most {count} bytes.": "A senha é longa demais. O máximo é {count} bytes.",
  "text: The password is too long. It can have at most {count} characters.": "A senha é longa demais. O máximo é {count} caracteres.",
  "text: The password is too short. It needs at least {count} characters.": "A senha é curta demais. O mínimo é {count} caracteres.",
  "text: The sample can only be loaded while there are no stations.": "O exemplo só pode ser carregado enquanto não houver postos.",
  "text: There have been too many attempts. Try again later.": "Houve tentativas demais. Tente mais tarde.",
  "text: There's no draft to publish.": "Não há rascunho para publicar.",
  "text: There's no qualification to revoke.": "Não há qualificação para revogar.",
  "text: There's no such person.": "Essa pessoa não existe.",
  "text: There's no such revision.": "Essa revisão não existe.",
  "text: There's no such station.": "Esse posto não existe.",
  "text: There's nothing to sign off in this revision.": "Não há nada para assinar nesta revisão.",
  "text: These changes only need to be read, by the operator.": "Estas mudanças só precisam ser lidas, pelo operador.",
  "text: This link has been used or has expired.": "Este link já foi usado ou expirou.",
  "text: This person has a training record, so disable them instead.": "Esta pessoa tem registro de treinamento. Desative a conta dela.",
  "text: This site can't send email yet.": "Este site ainda não consegue enviar e-mails.",
  "text: This site has no room to save that. Please try again later.": "Este site está sem espaço para salvar isso. Tente mais tarde.",
  "text: This station is retired, or has no published procedure yet.": "Este posto está desativado ou ainda não tem procedimento publicado.",
  "text: Those details don't match an account.": "Esses dados não correspondem a nenhuma conta.",
  "text: You don't have enough storage left for that.": "Você não tem espaço suficiente para isso.",
  "text: You need an invitation to join.": "É preciso um convite para criar uma conta.",
  "text: You sign in with your organization's account, so you can't add another way to sign in.": "Você entra com a conta da sua organização e não pode adicionar outra forma de entrar.",
  "text: You've already been invited. To choose a password, open the link in your invitation. If that's lost or has expired, ask to be invited again.": "Você já recebeu um convite. Para escolher uma senha, abra o link dele. Se ele se perdeu ou expirou, peça outro.",
  "text: Your account has been created. Please sign in.": "Sua conta foi criada. Agora, entre."
}
