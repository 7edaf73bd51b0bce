import ../rules/trail { Step }
import ../wording { answer_text }

test "a number can be typed just as the form writes it" (number: u32) {
  blank = Blank { subject: :product(1), question: each(Question.distance, Question.top_up_share) }
  answer = Answer.number(number)
  expected = if blank.question.accepts(answer) { some(answer) } else { none }
  expect read_answer(blank.question, answer_text(Step { blank, answer })) == expected
}
