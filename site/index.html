<!doctype html>
<html lang="en">
<head>
  <meta charset="utf-8">
  <meta name="viewport" content="width=device-width, initial-scale=1">
  <title>How the Piano Got There</title>
  <meta name="description" content="Explain the morning after a flash flood, one cause at a time, backward.">
  <link rel="icon" href="/piano.svg">
  %SCRIPTS%
  %STYLES%
</head>
<body></body>
</html>
