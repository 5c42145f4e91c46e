# What Can Play Next

An HTTP service that checks a radio show's running order against repetition, language and quota
rules, and suggests tracks that fit the time before the news.
