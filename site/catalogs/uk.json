{
  "site/src/words.Say.app_name: Lesson Tidier": "Чистовик уроку",
  "site/src/words.Say.sample_title: Pythagoras’ theorem": "Теорема Піфагора",
  "site/src/words.Say.sample_first_question: If c² is 25, how long is c?": "Якщо c² дорівнює 25, чому дорівнює c?",
  "site/src/words.Say.sample_second_question: How high up the wall does the ladder reach?": "На яку висоту сягає драбина?",
  "site/src/words.Say.board: {strokes, plural, =0 {An empty board} one {A board with # stroke} other {A board with # strokes}}": "{strokes, plural, =0 {Порожня дошка} one {Дошка, # штрих} few {Дошка, # штрихи} many {Дошка, # штрихів} other {Дошка, # штрихи}}",
  "site/src/words.Say.play: Play": "Дивитися",
  "site/src/words.Say.pause: Pause": "Пауза",
  "site/src/words.Say.go_on: Go on": "Далі",
  "site/src/words.Say.speed: Speed": "Швидкість",
  "site/src/words.Say.playhead: Position in the lesson": "Місце в уроці",
  "site/src/words.Say.lesson_title: Lesson title": "Назва уроку",
  "site/src/words.Say.untitled: Untitled lesson": "Урок без назви",
  "site/src/words.Say.undo: Undo": "Скасувати дію",
  "site/src/words.Say.redo: Redo": "Повторити дію",
  "site/src/words.Say.unreadable: The lesson that was saved in this browser couldn’t be read, so this is the sample.": "Не вдалося прочитати урок, збережений у цьому браузері, тому відкрито зразок.",
  "site/src/words.Say.leave_unsaved: This browser hasn’t saved your latest work. To keep it, save the replay, under Share. Leave anyway?": "Браузер не зберіг ваші останні зміни. Щоб не втратити їх, збережіть запис на вкладці «Учням». Усе одно вийти?",
  "site/src/words.Say.unsaved_was_replaced: Another tab’s lesson has replaced one that this browser hadn’t saved.": "Урок з іншої вкладки замінив той, який браузер не зберіг.",
  "site/src/words.Say.bring_back: Bring it back": "Повернути його",
  "site/src/words.Say.go_to_question: Go to the question at {time}": "Перейти до запитання на {time}",
  "site/src/words.Say.seconds: {number} s": "{number} с",
  "site/src/words.Say.cancel: Cancel": "Скасувати",
  "site/src/words.Say.cut_hint: Drag along the timeline to cut a slow passage.": "Проведіть по шкалі часу, щоб вирізати повільний уривок.",
  "site/src/words.Say.choose_passage: Or start from the playhead.": "Або почніть від повзунка.",
  "site/src/words.Say.chosen_passage: Chosen passage": "Вибраний уривок",
  "site/src/words.Say.strokes_appear: {count, plural, =0 {No new writing will appear.} one {# stroke will appear at once.} other {# strokes will appear at once.}}": "{count, plural, =0 {Нових записів не з’явиться.} one {# штрих з’явиться одразу.} few {# штрихи з’являться одразу.} many {# штрихів з’являться одразу.} other {# штрихи з’являться одразу.}}",
  "site/src/words.Say.strokes_vanish: {count, plural, one {# stroke is} other {# strokes are}} written and erased inside it, and will never be seen.": "{count, plural, one {# штрих} few {# штрихи} many {# штрихів} other {# штрихи}} написано й стерто в цьому уривку, тож учні цього не побачать.",
  "site/src/words.Say.strokes_cut_short: {count, plural, one {# stroke is finished and erased inside it, so its end} other {# strokes are finished and erased inside it, so their ends}} will never be seen.": "{count, plural, one {# штрих} few {# штрихи} many {# штрихів} other {# штрихи}} дописано й стерто в цьому уривку, тож учні побачать лише початок.",
  "site/src/words.Say.strokes_join_pages: {count, plural, one {# stroke that’s} other {# strokes that are}} on no still page now will be put on one.": "{count, plural, one {# штрих, якого зараз немає в конспекті, потрапить} few {# штрихи, яких зараз немає в конспекті, потраплять} many {# штрихів, яких зараз немає в конспекті, потраплять} other {# штрихи, яких зараз немає в конспекті, потраплять}} до нього.",
  "site/src/words.Say.strokes_leave_pages: {count, plural, one {# stroke} other {# strokes}} will no longer be on any still page.": "{count, plural, one {# штрих більше не потрапить} few {# штрихи більше не потраплять} many {# штрихів більше не потраплять} other {# штрихи більше не потраплять}} до конспекту.",
  "site/src/words.Say.questions_stay: {count, plural, one {# question stays, with its writing.} other {# questions stay, with their writing.}}": "{count, plural, one {# запитання залишиться} few {# запитання залишаться} many {# запитань залишаться} other {# запитання залишаться}} разом із записами.",
  "site/src/words.Say.start_here: Start at playhead": "Початок тут",
  "site/src/words.Say.end_here: End at playhead": "Кінець тут",
  "site/src/words.Say.cut_time: Cut {time}": "Вирізати {time}",
  "site/src/words.Say.time_was_cut: {time} cut. The board after it is unchanged.": "Вирізано {time}. Дошка далі не змінилася.",
  "site/src/words.Say.remove_hint: Click a stroke on the board, or drag a box round several, to remove a mistake.": "Щоб вилучити помилку, клацніть штрих на дошці або обведіть кілька рамкою.",
  "site/src/words.Say.chosen_strokes: {count, plural, one {# stroke} other {# strokes}}": "{count, plural, one {# штрих} few {# штрихи} many {# штрихів} other {# штрихи}}",
  "site/src/words.Say.written_at: Written at {time}.": "Написано на {time}.",
  "site/src/words.Say.moved_later: Later moves go too. Other strokes still move.": "Подальші переміщення теж зникнуть. Інші штрихи рухатимуться, як раніше.",
  "site/src/words.Say.erased_later: The later erasure goes too. Other strokes are still erased.": "Подальше стирання теж зникне. Інші штрихи буде стерто, як раніше.",
  "site/src/words.Say.seen_at_questions: On the board at {count, plural, one {# question, which} other {# questions, which}} may need it.": "Є на дошці під час {count, plural, one {# запитання} few {# запитань} many {# запитань} other {# запитань}} і може там знадобитися.",
  "site/src/words.Say.remove: Remove everywhere": "Вилучити з уроку",
  "site/src/words.Say.strokes_were_removed: {count, plural, one {# stroke} other {# strokes}} removed from the whole lesson.": "{count, plural, one {# штрих} few {# штрихи} many {# штрихів} other {# штрихи}} вилучено з усього уроку.",
  "site/src/words.Say.record_here: Record here": "Записати тут",
  "site/src/words.Say.rewrite: Rewrite": "Переписати",
  "site/src/words.Say.take_at: A take at {time}": "Вставка на {time}",
  "site/src/words.Say.take_is_erased: What you leave on the board will be erased at {time}.": "Те, що ви залишите на дошці, буде стерто на {time}.",
  "site/src/words.Say.take_stays: What you leave on the board will stay to the end.": "Те, що ви залишите на дошці, буде там до кінця уроку.",
  "site/src/words.Say.keep_take: Keep": "Зберегти",
  "site/src/words.Say.discard_take: Discard": "Відкинути",
  "site/src/words.Say.take_hint: Start writing, and the take starts with you. The rest of the lesson waits for it.": "Почніть писати, і запис увімкнеться сам. Решта уроку піде після вставки.",
  "site/src/words.Say.own_strokes_hint: Move, Eraser and Wipe touch only what you write in this take.": "Пересунути, стерти чи витерти можна лише написане в цій вставці.",
  "site/src/words.Say.upcoming_hint: Faint writing is still to come, so leave room for it. Pupils don’t see it early.": "Бліді записи з’являться пізніше, тож залиште для них місце. Учні не побачать їх завчасно.",
  "site/src/words.Say.rewritten_hint: {count, plural, one {The dotted stroke goes} other {The # dotted strokes go}} from the whole lesson if you keep what you record.": "Якщо зберегти вставку, з усього уроку буде вилучено {count, plural, one {# штрих, позначений} few {# штрихи, позначені} many {# штрихів, позначених} other {# штрихи, позначені}} пунктиром.",
  "site/src/words.Say.suggestions: Worth a look": "Варто глянути",
  "site/src/words.Say.nothing_recorded: Nothing has been recorded yet.": "Ще нічого не записано.",
  "site/src/words.Say.nothing_to_tidy: No long waits or quick erasures are left.": "Довгих затримок і швидко стертих записів не залишилося.",
  "site/src/words.Say.slip: Quickly erased": "Швидко стерто",
  "site/src/words.Say.remove_briefly: Remove": "Вилучити",
  "site/src/words.Say.remove_slip: Remove the writing that’s erased at {time}": "Вилучити запис, стертий на {time}",
  "site/src/words.Say.silence: {length} of waiting": "Затримка {length}",
  "site/src/words.Say.cut: Cut": "Вирізати",
  "site/src/words.Say.cut_silence: Cut the waiting at {time}": "Вирізати затримку на {time}",
  "site/src/words.Say.cut_silences: {count, plural, other {Cut all # waits}}": "Вирізати {count, plural, one {# затримку} few {# затримки} many {# затримок} other {# затримки}}",
  "site/src/words.Say.questions: Question pauses": "Запитання",
  "site/src/words.Say.no_questions: None yet. Move the playhead to where pupils should stop and think.": "Поки немає. Поставте повзунок там, де учням варто зупинитися й подумати.",
  "site/src/words.Say.add_question: Add here": "Додати тут",
  "site/src/words.Say.reword_question: Reword the question at {time}": "Змінити запитання на {time}",
  "site/src/words.Say.delete_question: Delete the question at {time}": "Видалити запитання на {time}",
  "site/src/words.Say.question_at: Question at {time}": "Запитання на {time}",
  "site/src/words.Say.question_text: What should pupils think about?": "Над чим мають подумати учні?",
  "site/src/words.Say.question_hint: The replay waits here, and all that’s on the board will be on a still page.": "Тут запис зупиниться, а все, що є на дошці, потрапить до конспекту.",
  "site/src/words.Say.usual_question: Any questions so far?": "Чи є запитання?",
  "site/src/words.Say.keep_question: Keep question": "Зберегти запитання",
  "site/src/words.Say.stages: Stages": "Етапи",
  "site/src/words.Say.stage: {stage, select, record {Record} tidy {Tidy} other {Share}}": "{stage, select, record {Запис} tidy {Правки} other {Учням}}",
  "site/src/words.Say.start_recording: Start": "Почати",
  "site/src/words.Say.start_writing: Start writing, and the recording starts with you.": "Почніть писати, і запис увімкнеться сам.",
  "site/src/words.Say.tools: Tools": "Інструменти",
  "site/src/words.Say.ink: {ink, select, blue {Blue pen} black {Black pen} red {Red pen} green {Green pen} other {Highlighter}}": "{ink, select, blue {Синя ручка} black {Чорна ручка} red {Червона ручка} green {Зелена ручка} other {Маркер}}",
  "site/src/words.Say.mover: Move": "Переміщення",
  "site/src/words.Say.eraser: Eraser": "Гумка",
  "site/src/words.Say.wipe: Wipe the board": "Витерти дошку",
  "site/src/words.Say.ask: Ask a question": "Запитати",
  "site/src/words.Say.pen_hint: Write with a stylus, a finger or the mouse.": "Пишіть стилусом, пальцем або мишею.",
  "site/src/words.Say.mover_hint: To move writing, drag a stroke, or box several and drag the box.": "Щоб пересунути написане, потягніть штрих або обведіть кілька й потягніть рамку.",
  "site/src/words.Say.eraser_hint: Pupils see what you erase. To hide a mistake altogether, remove it under Tidy.": "Учні побачать те, що ви стерли. Щоб приховати помилку зовсім, вилучіть її на вкладці «Правки».",
  "site/src/words.Say.hurry_hint: Take your time. You can cut the slow parts afterward.": "Не поспішайте. Повільні місця можна буде вирізати.",
  "site/src/words.Say.adds_to_end: What you record goes at the end of this lesson.": "Новий запис додається в кінець цього уроку.",
  "site/src/words.Say.still_pages: Still pages": "Конспект",
  "site/src/words.Say.no_pages: There are none, since the board ends blank and had no big erasure.": "Сторінок немає: дошка наприкінці порожня, а великих стирань не було.",
  "site/src/words.Say.page_reason: {reason, select, big_erasure {Before a big erasure} question {Kept for a question} other {The last board}}": "{reason, select, big_erasure {Перед великим стиранням} question {Для запитання} other {Остання дошка}}",
  "site/src/words.Say.show_page: Show page {number}": "Показати сторінку {number}",
  "site/src/words.Say.show_left_out: Show the page at {time}, which is left out": "Показати пропущену сторінку на {time}",
  "site/src/words.Say.leave_out: Leave out": "Пропустити",
  "site/src/words.Say.leave_out_page: Leave out the page at {time}": "Пропустити сторінку на {time}",
  "site/src/words.Say.put_back: Put back": "Повернути",
  "site/src/words.Say.put_back_page: Put back the page at {time}": "Повернути сторінку на {time}",
  "site/src/words.Say.question_needs_page: A page with a question can’t be left out.": "Сторінку із запитанням пропустити не можна.",
  "site/src/words.Say.print: Print": "Друк",
  "site/src/words.Say.download_time: about {seconds} s to fetch on 2G": "близько {seconds} с через 2G",
  "site/src/words.Say.save_replay: Save the replay": "Зберегти запис",
  "site/src/words.Say.replay_hint: It’s one file, with the player and the still pages inside. It plays in a browser with no connection.": "Це один файл із програвачем і конспектом. Він відкривається в браузері без інтернету.",
  "site/src/words.Say.replay_was_saved: The replay is in your downloads. Send it to your pupils like any file.": "Запис у ваших завантаженнях. Надішліть його учням як звичайний файл.",
  "site/src/words.Say.needs_browser: To see the lesson, open this file in a web browser.": "Щоб побачити урок, відкрийте цей файл у браузері.",
  "site/src/words.Say.new_lesson: New lesson": "Новий урок",
  "site/src/words.Say.open_replay: Open a replay": "Відкрити запис",
  "site/src/words.Say.open_sample: Open the sample lesson": "Відкрити зразок уроку",
  "site/src/words.Say.more: More": "Більше",
  "site/src/words.Say.not_a_replay: “{name}” isn’t a replay that this page can open.": "«{name}» не є записом, який може відкрити ця сторінка.",
  "site/src/words.Say.replace_question: Replace this lesson?": "Замінити цей урок?",
  "site/src/words.Say.replace_detail: This browser keeps one lesson at a time. To come back to this one, save its replay first, under Share.": "Браузер зберігає лише один урок. Щоб повернутися до цього, спершу збережіть його запис на вкладці «Учням».",
  "site/src/words.Say.replace: Replace it": "Замінити",
  "site/src/words.Say.shortcuts: Keyboard shortcuts": "Гарячі клавіші",
  "site/src/words.Say.close: Close": "Закрити",
  "site/src/words.Say.start_or_pause: Start or pause": "Почати або призупинити",
  "site/src/words.Say.step_back: Back a second": "На секунду назад",
  "site/src/words.Say.step_forward: Forward a second": "На секунду вперед",
  "site/src/words.Say.previous_stroke: Choose the previous stroke": "Вибрати попередній штрих",
  "site/src/words.Say.next_stroke: Choose the next stroke": "Вибрати наступний штрих",
  "site/src/words.Say.take_out: Cut or remove what’s chosen": "Вирізати або вилучити вибране",
  "site/src/words.Say.rewrite_chosen: Rewrite the chosen strokes": "Переписати вибрані штрихи",
  "site/src/words.Say.deselect: Choose nothing": "Зняти вибір",
  "site/src/words.Say.other_language: Українська": "English",
  "site/src/words.Say.key_moved: moved": "переміщення",
  "site/src/words.Say.key_erased: erased": "стирання",
  "site/src/words.Say.key_waiting: waiting": "затримка",
  "site/src/words.Say.start_afresh: Or start a new lesson.": "Або почніть новий урок.",
  "site/src/words.Say.go_tidy: Done. Tidy it up": "Готово. До правок",
  "document: Whiteboard Lesson Tidier": "Чистовик уроку на дошці",
  "text: This page changed before you could answer “{text}”": "Сторінка змінилася, перш ніж ви відповіли на «{text}»",
  "text: Your changes couldn't be saved on this device.": "Не вдалося зберегти зміни на цьому пристрої.",
  "text: Dismiss": "Закрити",
  "text: This isn't valid.": "Неприпустиме значення.",
  "text: That could be two numbers. Write {whole} or {decimal}.": "Це число можна прочитати двояко. Напишіть {whole} або {decimal}.",
  "text: This page has changed, and your text may not have been saved. You had typed: “{text}”": "Сторінка змінилася, і ваш текст міг не зберегтися. Ви ввели: «{text}»",
  "text: Something went wrong.": "Щось пішло не так.",
  "text: Cancel": "Скасувати",
  "text: OK": "Гаразд",
  "text: then": "потім",
  "text: Notifications": "Сповіщення",
  "text: This page did not load fully.": "Сторінка завантажилася не повністю.",
  "text: This browser is too old for this page, so parts of it may not work.": "Цей браузер застарий для цієї сторінки, тож дещо може не працювати.",
  "text: Reload": "Оновити",
  "text: (what you haven't saved will be lost)": "(незбережене буде втрачено)"
}
