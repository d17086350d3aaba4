id,subject,score
002,physics,9.25
004,english,
