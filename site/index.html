<!doctype html>
<html lang="en">
<head>
  <meta charset="utf-8">
  <meta name="viewport" content="width=device-width, initial-scale=1">
  <title>The Widest Gap in Sugar</title>
  <meta name="description" content="Study a turning dome of caramel, and pick the gap that would admit the biggest berry.">
  <meta name="theme-color" content="#150c0b">
  <link rel="icon" href="icon.svg">
  %SCRIPTS%
  %STYLES%
</head>
<body></body>
</html>
