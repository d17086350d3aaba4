id,choices
001,Medicine;Law
002,Law;Engineering
003,Engineering;Teaching
004,Medicine
005,Law
