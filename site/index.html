<!doctype html>
<html lang="en">
<head>
  <meta charset="utf-8">
  <meta name="viewport" content="width=device-width, initial-scale=1">
  <title>A Heart’s Worth of Feathers</title>
  <meta name="description" content="Design two-ink ornaments on the scales of Anubis, where every heart is answered by a plume of exactly equal ink.">
  <link rel="icon" href="/icon.svg">
  %SCRIPTS%
  %STYLES%
</head>
<body></body>
</html>
