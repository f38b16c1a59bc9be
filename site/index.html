<!doctype html>
<html lang="en">
<head>
  <meta charset="utf-8">
  <meta name="viewport" content="width=device-width, initial-scale=1">
  <title>Meeting You Backward</title>
  <meta name="description" content="A puzzle about two lives that run in opposite directions through the same week.">
  %SCRIPTS%
  %STYLES%
</head>
<body></body>
</html>
