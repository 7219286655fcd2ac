<!doctype html>
<html lang="en">
<head>
  <meta charset="utf-8">
  <meta name="viewport" content="width=device-width, initial-scale=1">
  <title>The Amoeba and the Sentence</title>
  <meta name="description" content="An epic in thirty neon words, to be swallowed one at a time.">
  %SCRIPTS%
  %STYLES%
</head>
<body></body>
</html>
